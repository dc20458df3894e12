import ./linework
import ./sheet { Sheet }
import ./site { Fault, Point }
import ./site_file

// Sites on a coarse grid, so that a fault often passes just through a corner of the ground.
type Step = Int where -6 <= it <= 14
type Collar = Int where 0 <= it <= 8
type Length = Int where 1 <= it <= 4
data Line { from: (Step, Step), to: (Step, Step) } where from != to

fn section_of(holes: [(Collar, Length)], lines: [Line]) -> Section {
  var logs = ""
  for i, line in lines {
    logs += "fault F{i} {line.from.0} {line.from.1} {line.to.0} {line.to.1}\n"
  }

  for i, (collar, depth) in holes {
    logs += "borehole H{i} {i * 3} {collar}\nformation 0 {depth} Shale\n"
  }

  Section(site_file.parse(logs) catch e { panic("it's valid, but: {e.message}") })
}

// The points of the grid that the picture shows as ground, hatched or not.
fn ground_of(section: Section, sheet: Sheet) -> List<Point> {
  var points = List<Point>()
  for chainage in -1000..=10_000 by 1000 {
    for elevation in sheet.lowest..=10_000 by 1000 {
      point = Point { chainage, elevation }
      if section.ground_at(point) is not :outside { points.push(point) }
    }
  }

  points
}

// This is -1, 0 or 1, and doesn't use the program's geometry.
fn side(fault: Fault, point: Point) -> Int {
  Fault { from, to, .. } = fault
  (
    (from.chainage - point.chainage) * (to.elevation - point.elevation)
      - (to.chainage - point.chainage) * (from.elevation - point.elevation)
  ).sign()
}

test "each fault either touches the ground or is named in a warning, and then isn't drawn" (
  holes: [(Collar, Length); 4],
  lines: List<Line>,
) {
  section = section_of(holes, lines)
  logged = section.cores.site
  layout = Sheet(logged, 800, 500)
  ground = ground_of(section, layout)
  var expected = List<Text>()
  for fault in logged.faults {
    sides = Set.of(ground.map(point => side(fault, point)))
    is_drawn = not linework.visible_pieces(logged, layout, fault).is_empty()
    if sides.has(-1) and sides.has(1) {
      expect is_drawn
    } else if not sides.has(0) {
      expect not is_drawn
      expected.push("fault {fault.name} misses the section, so it isn't drawn")
    }
  }

  expect about(section) == expected
}

test "a fault that runs along the ground's edge touches it, and one a millimetre off misses" {
  logs = "borehole A 0 9\nformation 0 5 Tuff\nborehole B 9 9\nformation 0 9 Tuff\nfault F "
  (along, off) = each(
    ("0 9 9 9", "0 9.001 9 9.001"),
    ("9 0 0 0", "9 -0.001 0 -0.001"),
    ("0 0 0 1", "-0.001 0 -0.001 1"),
    ("9 1 9 0", "9.001 1 9.001 0"),
  )
  expect about(Section(site_file.parse(logs + along))) == []
  expect about(Section(site_file.parse(logs + off))).size == 1
}

test "the largest lengths don't overflow" {
  logs = """
    fault Over -1000000 100000 1000000 -99999.999
    fault Across -1000000 -100000 1000000 100000
    borehole A -1000000 99999.999
    formation 0 100000 Shale
    borehole B 1000000 -100000
    formation 0 100000 Shale
    """
  expect about(Section(site_file.parse(logs)))
    == ["fault Over misses the section, so it isn't drawn"]
}

test "a tunnel that reaches the plot's edge isn't warned of, and one a millimetre past it is" {
  logs = "borehole A 0 9\nformation 0 5 Tuff\nborehole B 9 7\nformation 0 7 Tuff\ntunnel "
  (within, past) = each(
    ("1 0 5 8 5", "1 -0.001 5 8 5"),
    ("1 1 5 9 5", "1 1 5 9.001 5"),
    ("2 1 5 7 7 8 5", "2 1 5 7 7.001 8 5"),
    ("2 1 5 2 0 8 5", "2 1 5 2 -0.001 8 5"),
    ("9 0 0 9 0", "30 -1 -1 10 100000"),
  )
  expect about(Section(site_file.parse(logs + within))) == []
  expect about(Section(site_file.parse(logs + past)))
    == ["the tunnel runs off the section, so not all of it is drawn"]
}
