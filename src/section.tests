import random { Rng }
import ./samples
import ./site { Interval, Run, Span }
import ./site_file

// What is at a chainage and an elevation, in metres.
fn seen(logs: Str, chainage: Int, elevation: Int) -> Text {
  section = Section(site_file.parse(logs))
  match section.ground_at(Point { chainage: chainage * 1000, elevation: elevation * 1000 }) {
    :outside => "outside"
    :unknown => "unknown"
    :known(formation, none) => "{section.cores.site.formation_name(formation)}, no source"
    :known(formation, some(found)) => "{section.cores.site.formation_name(formation)} {found.rqd}"
  }
}

const dipping = """
  borehole A 0 100
  formation 0 5 Till
  formation 5 20 Shale
  formation 20 60 Granite
  run 5 20 10
  run 20 60 80
  borehole B 100 100
  formation 0 5 Till
  formation 5 40 Shale
  formation 40 50 Granite
  run 5 40 30
  run 40 50 100

  """

test "a value follows its dipping formation, and not the level" {
  expect seen(dipping, 50, 71) == "Shale 20"
  expect seen(dipping, 50, 69) == "Granite 90"
  expect seen(dipping, 100, 55) == "Granite 100"
}

test "a formation that wasn't cored has no value" {
  expect seen(dipping, 50, 98) == "Till, no source"
}

test "the section ends at the ground, the outer holes and the ends of the logs" {
  expect seen(dipping, 50, 101) == "outside"
  expect seen(dipping, each(-1, 101), 80) == "outside"
  expect seen(dipping, 50, 46) == "Granite 90"
  expect seen(dipping, 50, 44) == "unknown"
}

test "each side of a fault has only its own hole's values" {
  faulted = dipping + "fault F 30 100 30 0"
  expect seen(faulted, 29, 70) == "Granite 80"
  expect seen(faulted, 30, 70) == "unknown"
  expect seen(faulted, 31, 70) == "Shale 30"
}

test "a block with no borehole is unknown" {
  expect seen(dipping + "fault F 30 100 30 0\nfault G 60 100 65 0", 45, 70) == "unknown"
}

test "the largest lengths don't overflow" {
  logs = """
    fault F -1000000 -100000 1000000 -99999
    fault G 1000000 100000 999999 -100000
    borehole A -1000000 100000
    formation 0 1 Till
    formation 1 100000 Shale
    run 1 2 100
    run 99999 100000 100
    borehole B 999990 -1
    formation 0 9 Till
    formation 9 100000 Shale
    run 9 10 100
    run 90000 99000 100
    """
  expect seen(logs, 0, 0) == "Shale 100"
}

// Sites on a coarse grid, so that runs, contacts and faults often meet exactly.
type Step = Int where 0 <= it <= 8
type Length = Int where 1 <= it <= 3
type Rock = a | b | c
data Hole { collar: Step, beds: List<(Length, Rock)>, runs: List<(Length, Rqd?)> }
data Line { x: Step, y: Step, dx: Step, dy: Length }

fn logs_of(holes: [Hole], lines: [Line]) -> Text {
  var logs = ""
  for i, line in lines.first_items(3) {
    logs += "fault F{i} {line.x} {line.y} {line.x + line.dx - 4} {line.y - line.dy}\n"
  }

  for i, hole in holes {
    logs += "borehole H{i} {i * 4} {hole.collar}\nformation 0 2 a\n"
    var depth = 2
    for (length, rock) in hole.beds.first_items(6) {
      logs += "formation {depth} {depth + length} {rock}\n"
      depth += length
    }

    depth = 0
    for (length, value) in hole.runs.first_items(8) {
      if value is some(rqd) { logs += "run {depth} {depth + length} {rqd}\n" }
      depth += length
    }
  }

  logs
}

// How far a point is to the right of a fault. This doesn't use the program's geometry.
fn right_of(fault: Fault, chainage: Int, elevation: Int) -> F64 {
  run = F64((fault.to.chainage - fault.from.chainage) * (elevation - fault.from.elevation))
  F64(chainage - fault.from.chainage) - run / F64(fault.to.elevation - fault.from.elevation)
}

fn logged_at(hole: Borehole, depth: Int) -> Formation? {
  hole.intervals.first_where(bed => bed.span.top <= depth < bed.span.bottom)?.formation
}

// Tries each half metre of the run.
fn may_use(faults: [Fault], hole: Borehole, run: Run, formation: Formation, point: Point) -> Bool {
  for depth in run.span.top + 1..run.span.bottom by 499 {
    if logged_at(hole, depth) != formation { return false }
    for fault in faults {
      core = right_of(fault, hole.chainage, hole.collar - depth)
      if core * right_of(fault, point.chainage, point.elevation) <= 0 { return false }
    }
  }

  true
}

test "changing every run that a point may not use leaves the point as it was" (
  holes: [Hole; 3],
  lines: List<Line>,
  x: Step,
) {
  logged = site_file.parse(logs_of(holes, lines))
  section = Section(logged)
  for y in -4..8 {
    point = Point { chainage: x * 1000, elevation: y * 1000 + 250 }
    :known(formation, found) = section.ground_at(point) else continue
    var boreholes = copy logged.boreholes
    for at, hole in logged.boreholes {
      for edit run in boreholes[at].runs {
        if not may_use(logged.faults, hole, run, formation, point) {
          run.rqd = (run.rqd + 50) % 101
        }
      }
    }

    expect Section(Site { ..logged, boreholes }).ground_at(point) == :known(formation, found)
  }
}

test "at a borehole, the section agrees with the log" (holes: [Hole; 3], lines: List<Line>) {
  logged = site_file.parse(logs_of(holes, lines))
  section = Section(logged)
  for hole in logged.boreholes {
    for depth in 0..hole.depth() by 500 {
      point = hole.point_at(depth)
      if logged.faults.any(f => right_of(f, point.chainage, point.elevation) == 0) { continue }
      formation = logged_at(hole, depth) else {
        expect section.ground_at(point) == :unknown
        continue
      }

      :known(drawn, found) = section.ground_at(point) else panic("the log has a formation here")
      expect drawn == formation
      for run in hole.runs {
        if run.span.middle() == depth and may_use(logged.faults, hole, run, formation, point) {
          expect found?.rqd == run.rqd
        }
      }
    }
  }
}

type Percent = Int where 0 <= it <= 100

test "where two holes have the same beds, straight contacts divide them to the millimetre" (
  seed: u64,
  percent: Percent,
) {
  logged = samples.layered(seed)
  section = Section(logged)
  for i in 1..logged.boreholes.size {
    left = logged.boreholes[i - 1]
    right = logged.boreholes[i]
    width = right.chainage - left.chainage
    along = width * percent / 100
    for at, bed in left.intervals {
      // The first whole millimetre at or under the bed's top, and the last one over its bottom.
      tops = (left.collar - bed.span.top, right.collar - right.intervals[at].span.top)
      bottoms = (left.collar - bed.span.bottom, right.collar - right.intervals[at].span.bottom)
      highest = tops.0 + ((tops.1 - tops.0) * along).floor_div(width)
      lowest = bottoms.0 + ((bottoms.1 - bottoms.0) * along).floor_div(width) + 1
      for elevation in [highest, (highest + lowest) / 2, lowest] {
        point = Point { chainage: left.chainage + along, elevation }
        expect section.ground_at(point) is :known(formation, _) and formation == bed.formation
      }
    }
  }
}

test "a thin bed in one hole doesn't tilt a contact that both holes logged at one level" {
  logs = """
    borehole A 0 100
    formation 0 10 Sandstone
    formation 10 45 Shale
    formation 45 46 Sandstone
    formation 46 100 Shale
    run 0 10 95
    run 10 45 10
    run 45 46 95
    run 46 100 10
    borehole B 100 100
    formation 0 10 Sandstone
    formation 10 100 Shale
    run 0 10 95
    run 10 100 10
    """
  expect seen(logs, 50, 75) == "Shale 10"
  expect seen(logs, 50, 95) == "Sandstone 95"
}

const hillside = """
  borehole A 0 100
  formation 0 30 Granite
  run 0 10 40
  run 10 20 70
  run 20 30 95
  borehole B 200 150
  formation 0 30 Granite
  run 0 10 35
  run 10 20 72
  run 20 30 92

  """

test "one rock on a hillside has the RQD that was logged at the same depth" {
  expect [4, 15, 27].map(depth => seen(hillside, 100, 125 - depth))
    == ["Granite 37", "Granite 71", "Granite 93"]
}

test "one rock follows the surface above a fault, and stays level below it" {
  logs = """
    fault T 0 80 200 80
    borehole A 0 100
    formation 0 60 Granite
    run 0 10 30
    run 10 20 80
    run 20 40 10
    run 40 60 95
    borehole B 200 150
    formation 0 110 Granite
    run 0 10 40
    run 10 70 86
    run 70 90 20
    run 90 110 99
    """
  expect [121, 90, 72, 46].map(elevation => seen(logs, 100, elevation))
    == ["Granite 35", "Granite 79", "Granite 15", "Granite 97"]
}

test "another rock stops the bedding following the surface only if it's in the same block" {
  deeper = hillside.replace("borehole B", "formation 30 40 Shale\nborehole B")
  expect seen(deeper, 100, 121) == "Granite 66"
  expect seen(deeper + "fault F 0 70 200 70", 100, 121) == "Granite 37"
}

test "a hole whose collar is on a fault begins in the block below it" {
  expect seen(hillside + "fault F 0 100 -100 0", 100, 121) == "Granite 37"
}

test "a hole that logged nothing in the block doesn't count as another rock" {
  logs = """
    fault F 0 70 200 120
    borehole A 0 100
    formation 0 30 Granite
    run 0 10 40
    run 10 30 95
    borehole B 200 150
    formation 30 40 Shale
    """
  expect seen(logs, 80, 116) == "Granite 40"
  expect seen(logs, 120, 126) == "unknown"
}

// A hole that met only granite. Each piece is a gap in the log, or is logged and may be cored.
type Piece = gap | logged | cored(Rqd)
data GraniteHole { collar: Step, pieces: List<(Length, Piece)> }

// The last metre is always logged and cored.
fn granite_site(holes: [GraniteHole], lines: [Line] = []) -> Site {
  var logs = logs_of([], lines)
  for i, hole in holes {
    logs += "borehole H{i} {i * 4} {hole.collar}\n"
    var depth = 0
    for (length, piece) in hole.pieces.first_items(6) {
      if piece is not :gap { logs += "formation {depth} {depth + length} Granite\n" }
      if piece is :cored(rqd) { logs += "run {depth} {depth + length} {rqd}\n" }
      depth += length
    }

    logs += "formation {depth} {depth + 1} Granite\nrun {depth} {depth + 1} 50\n"
  }

  site_file.parse(logs) catch e { panic("it's valid, but: {e.message}") }
}

fn GraniteHole.without_gaps(self) -> GraniteHole {
  GraniteHole { ..self, pieces: @pieces.filter(((_, piece)) => piece is not :gap) }
}

test "one rock is the same at each depth on a hillside as on the flat, gaps and all" (
  holes: [GraniteHole; 2],
) {
  hilly = Section(granite_site(holes))
  flat = Section(granite_site(holes.map(hole => GraniteHole { ..hole, collar: 0 })))
  for chainage in 0..=4000 by 500 {
    surface = holes[0].collar * 1000 + (holes[1].collar - holes[0].collar) * chainage / 4
    for depth in -250..20_000 by 250 {
      expect hilly.ground_at(Point { chainage, elevation: surface - depth })
        == flat.ground_at(Point { chainage, elevation: -depth })
    }
  }
}

// This looks just under the collar, which may be on a fault.
fn begins_beside(faults: [Fault], hole: Borehole, point: Point) -> Bool {
  faults.all(fault => {
    right_of(fault, hole.chainage, hole.collar - 1)
        * right_of(fault, point.chainage, point.elevation)
      > 0
  })
}

test "one rock follows the surface in the block where both holes begin, and is level in the rest" (
  holes: [GraniteHole; 2],
  lines: List<Line>,
) {
  logged = granite_site(holes.map(hole => hole.without_gaps()), lines)
  left = logged.boreholes[0]
  right = logged.boreholes[1]
  section = Section(logged)
  for chainage in 0..=4000 by 500 {
    surface = left.collar + (right.collar - left.collar) * chainage / 4000
    for depth in 0..20_000 by 250 {
      point = Point { chainage, elevation: surface - depth }
      placed = section.place(0, point) else continue
      expected = if logged.boreholes.all(hole => begins_beside(logged.faults, hole, point)) {
        Tie { left: depth, right: depth }
      } else {
        Tie { left: left.collar - point.elevation, right: right.collar - point.elevation }
      }

      expect placed.bedding == expected
    }
  }
}

// About half of the beds lose some of their inside. A fault may cross the gap that this leaves.
fn with_gaps(hole: Borehole, edit rng: Rng) -> Borehole {
  var intervals = List<Interval>()
  for bed in hole.intervals {
    Span { top, bottom } = bed.span
    if bottom - top < 3 or rng.chance(0.5) {
      intervals.push(bed)
      continue
    }

    from = rng.between(top + 1, bottom - 2)
    intervals.push(Interval { ..bed, span: Span { top, bottom: from } })
    intervals.push(Interval {
      ..bed,
      span: Span { top: rng.between(from + 1, bottom - 1), bottom },
    })
  }

  Borehole { ..hole, intervals }
}

test "gaps inside formations make some ground unknown, and move no formation and no bedding" {
  var hidden = 0
  for seed in 0..1000 {
    var rng = random.new(u64(seed))
    whole = samples.broken(u64(seed))
    holes = whole.boreholes.map(hole => with_gaps(hole, edit rng))
    filled = Section(whole)
    gapped = Section(Site { ..whole, boreholes: holes })
    for _ in 0..200 {
      panel = rng.below(holes.size - 1)
      point = Point {
        chainage: rng.between(holes[panel].chainage, holes[panel + 1].chainage),
        elevation: rng.between(whole.lowest_end(), whole.highest_collar()),
      }

      expected = filled.place(panel, point)
      placed = gapped.place(panel, point)
      if placed is none and expected is some(lost) {
        expect logged_at(holes[panel], lost.bedding.left) is none
          or logged_at(holes[panel + 1], lost.bedding.right) is none
        hidden += 1
      } else {
        expect (seed, placed) == (seed, expected)
      }
    }
  }

  expect hidden > 1000
}
