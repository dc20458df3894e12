// Compares the printed schedule with a slow, plain model of its rules. The model reads the ground
// from the fills that the picture uses, and shares no other code with the schedule.
import ./palette { Fill }
import ./samples
import ./section { Section }
import ./site { Fault, FloorPoint, Formation, Point, Tunnel }
import ./site_file

const titles: List<Text> = ["Very poor", "Poor", "Fair", "Good", "Excellent", "Unknown", "Open air"]

data Row { from: Int, to: Int, class: Text, rqds: List<Int>, formations: Text, faults: Text }

fn metres(millimetres: Int) -> Text { "{F64(millimetres) / 1000}" }

fn cell(names: [Text]) -> Text {
  if names.is_empty() { "-" } else { names.join("; ") }
}

// The elevation of the line through two points, as a numerator and a positive denominator.
fn height_at(x0: Int, y0: Int, x1: Int, y1: Int, x: Int) -> (Int, Int) {
  ((y0 * (x1 - x) + y1 * (x - x0)) * (x1 - x0).sign(), (x1 - x0).abs())
}

fn floor_at(tunnel: Tunnel, x: Int) -> (Int, Int) {
  i = tunnel.floor[1..].find_where(point => x <= point.chainage) else panic("it's in the tunnel")
  a = tunnel.floor[i]
  b = tunnel.floor[i + 1]
  height_at(a.chainage, a.elevation, b.chainage, b.elevation, x)
}

// This is for a fault that isn't upright.
fn fault_at(fault: Fault, x: Int) -> (Int, Int) {
  height_at(fault.from.chainage, fault.from.elevation, fault.to.chainage, fault.to.elevation, x)
}

fn is_on(fault: Fault, point: Point) -> Bool {
  if fault.from.chainage == fault.to.chainage { return point.chainage == fault.from.chainage }
  (over, under) = fault_at(fault, point.chainage)
  over == point.elevation * under
}

// A fault that isn't upright misses if it's under the floor at both ends, or over the crown.
fn is_touched(tunnel: Tunnel, from: Int, to: Int, fault: Fault) -> Bool {
  if fault.from.chainage == fault.to.chainage { return from <= fault.from.chainage <= to }
  ends = [from, to].map(x => (fault_at(fault, x), floor_at(tunnel, x)))
  not ends.all((((a, b), (c, d))) => a * d < c * b)
    and not ends.all((((a, b), (c, d))) => a * d > (c + tunnel.height * d) * b)
}

fn model_slice(section: Section, tunnel: Tunnel, from: Int, to: Int) -> Row {
  logs = section.cores.site
  chainage = (from + to) >> 1
  (over, under) = floor_at(tunnel, chainage)
  var fills = List<Fill>(), rqds = List<Int>(), met = Set<Formation>(), is_all_air = true
  for up in 0..=tunnel.height {
    if up % 10 != 0 and up != tunnel.height { continue }
    point = Point { chainage, elevation: over.floor_div(under) + up }
    ground = section.ground_at(point)
    if palette.fill_for(ground) is :blank { continue }
    is_all_air = false
    if logs.faults.any(fault => is_on(fault, point)) { continue }
    fills.push(palette.fill_for(ground))
    if ground is :known(formation, _) { met.add(formation) }
    if ground is :known(_, some(found)) { rqds.push(found.rqd) }
  }

  is_past = logs.boreholes.all(hole => hole.chainage < chainage)
    or logs.boreholes.all(hole => hole.chainage > chainage)
  class = if is_all_air and not is_past {
    "Open air"
  } else if fills.is_empty() or fills.has(:hatched) {
    "Unknown"
  } else {
    titles.first_where(title => fills.any(fill => fill is :solid(shown) and shown.title == title))
      else panic("there's a class")
  }

  var formations = List<Text>()
  for i, name in logs.formation_names {
    if met.has(Formation(i)) { formations.push(name) }
  }

  faults = logs.faults.filter(fault => class != "Open air" and is_touched(tunnel, from, to, fault))
  Row { from, to, class, rqds, formations: cell(formations), faults: cell(faults.map(f => f.name)) }
}

fn model(section: Section, tunnel: Tunnel) -> Text {
  var slices = List<Row>(), from = tunnel.floor[0].chainage
  for x in from + 1..=tunnel.floor[tunnel.floor.size - 1].chainage {
    if x % 1000 == 0 or tunnel.floor.any(point => point.chainage == x) {
      slices.push(model_slice(section, tunnel, from, x))
      from = x
    }
  }

  var lines: List<Text> = ["From\tTo\tLength\tClass\tLowest RQD\tFormations\tFaults"]
  for alike in slices.chunks_by(slice => "{slice.class}/{slice.formations}/{slice.faults}") {
    first = alike[0]
    to = alike[alike.size - 1].to
    lowest = alike.filter_map(slice => slice.rqds.min()).min().map(rqd => "{rqd}") else "-"
    lengths = [first.from, to, to - first.from].map(metres).join("\t")
    lines.push("{lengths}\t{first.class}\t{lowest}\t{first.formations}\t{first.faults}")
  }

  totals = titles.map(title => {
    "{title}\t{metres(slices.filter(slice => slice.class == title).sum(s => s.to - s.from))}\n"
  })

  lines.join("\n") + "\n\nClass\tLength\n" + totals.join("")
}

test "the schedules of made-up sites are those of the model, and have every class among them" {
  var printed = ""
  for seed in 0..1000 {
    logs = site_file.parse(samples.small_with_tunnel(u64(seed)))
    tunnel = logs.tunnel else panic("it has one")
    section = Section(logs)
    text = write(logs, schedule.stretches_of(section, tunnel))
    expect (seed, text) == (seed, model(section, tunnel))
    printed += text
  }

  expect titles.all(title => printed.count("\t{title}\t") > 50)
}
