// Makes up sites for the tests. A seed always gives the same site.
import random { Rng }
import ./site { FloorPoint, Site, Tunnel, metres_text }
import ./site_file

// Every hole has the same beds in the same order, and there are no faults. So each contact is known
// to be a straight line from hole to hole.
pub fn layered(seed: u64) -> Site { make_site(seed, is_layered: true) }

// Beds repeat, go missing and leave gaps, and there may be faults.
pub fn broken(seed: u64) -> Site { make_site(seed, is_layered: false) }

// Up to 40 holes, of which some are a few pixels apart or less, and up to three faults. Only the
// top metre has a formation, so a run can show nowhere but in its column.
pub fn crowded(seed: u64) -> Site {
  var rng = random.new(seed)
  var text = "", chainage = 0
  for i in 0..rng.between(3, 40) {
    text += "borehole {i} {metres_text(chainage)} {rng.below(20)}\nformation 0 1 Till\n"
    for top in 1000..rng.between(100_000, 400_000) by 1500 {
      rqd = if rng.chance(0.1) { rng.below(101) } else { 100 }
      if rng.chance(0.9) {
        text += "run {metres_text(top)} {metres_text(top + 1500)} {rqd}\n"
      }
    }

    chainage += rng.between(1, [500, 10_000, 200_000][rng.below(3)])
  }

  for i in 0..rng.below(4) {
    at = metres_text(rng.below(chainage))
    text += "fault F{i} {at} -{rng.between(1, 90)} -500 -{rng.between(1, 400)}\n"
  }

  site_file.parse(text) catch e { panic("a sample is valid, but: {e.message}") }
}

// A tunnel of up to five legs, which may run off any side of the section.
pub fn tunnel_through(logs: Site, seed: u64) -> Tunnel {
  var rng = random.new(seed)
  first = logs.boreholes[0]
  length = logs.boreholes[logs.boreholes.size - 1].chainage - first.chainage
  depth = first.collar - logs.lowest_end()
  count = rng.between(2, 6)
  var chainage = first.chainage + rng.between(-length / 4, length / 4)
  floor = List.filled_by(count, _ => {
    point = FloorPoint {
      chainage,
      elevation: first.collar - rng.between(-depth / 4, depth * 5 / 4),
    }

    chainage += rng.between(1, 2 * length / count)
    point
  })

  Tunnel { height: rng.between(1, min(depth / 2, 30_000)), floor }
}

// The text of a site that is a few metres long, with a tunnel. Nearly all of it is on a coarse
// grid, so the tunnel's points and corners often fall just on a fault, a contact or the surface.
pub fn small_with_tunnel(seed: u64) -> Text {
  var rng = random.new(seed)
  var text = "", chainage = -500 * rng.below(8)
  for i in 0..rng.between(2, 4) {
    text += "borehole H{i} {metres_text(chainage)} {metres_text(100 * rng.below(4))}\n"
    for top in 0..rng.between(600, 1200) by 200 {
      span = "{metres_text(top)} {metres_text(top + 200)}"
      if top == 0 or rng.chance(0.95) { text += "formation {span} Rock {rng.below(3)}\n" }
      if rng.chance(0.9) { text += "run {span} {min(rng.below(130), 100)}\n" }
    }

    chainage += 500 * rng.between(2, 12)
  }

  for i in 0..rng.below(3) {
    x = 500 * rng.between(-8, 16)
    y = 100 * rng.between(-8, 3)
    (across, up) = [(0, 100), (500, 0), (500, 100), (-1500, 700)][rng.below(4)]
    text += "fault F{9 - i} {[x, y, x + across, y + up].map(metres_text).join(" ")}\n"
  }

  text += "tunnel {metres_text([1, 100, 200, 255][rng.below(4)])}"
  chainage = 250 * rng.between(-16, 4)
  for _ in 0..rng.between(2, 5) {
    text += " {metres_text(chainage)} {metres_text(100 * rng.between(-8, 4))}"
    chainage += if rng.chance(0.2) { rng.between(1, 3) } else { 250 * rng.between(1, 20) }
  }

  text
}

// These are in millimetres. A hole is about `depth` deep, and `spacing` from the next.
data Extent { chainage: Int, elevation: Int, spacing: Int, depth: Int }

fn make_site(seed: u64, is_layered: Bool) -> Site {
  var rng = random.new(seed)
  extent = Extent {
    chainage: rng.between(-9_000_000, 9_000_000),
    elevation: rng.between(-500_000, 3_000_000),
    spacing: [8_000, 90_000, 4_000_000][rng.below(3)],
    depth: [6_000, 70_000, 1_500_000][rng.below(3)],
  }

  shared_beds = sequence(edit rng)
  var text = "", chainage = extent.chainage, chainages = List<Int>()
  for i in 0..rng.between(2, 5) {
    collar = extent.elevation + rng.below(extent.depth / 2)
    text += "borehole H{i} {metres_text(chainage)} {metres_text(collar)}\n"
    beds = if is_layered { copy shared_beds } else { sequence(edit rng) }
    text += log(edit rng, beds, extent.depth, is_broken: not is_layered)
    chainages.push(chainage)
    chainage += rng.between(extent.spacing / 3, extent.spacing)
  }

  for i in 0..if is_layered { 0 } else { rng.below(4) } {
    text += "fault F{i} {fault_points(edit rng, extent, chainages)}\n"
  }

  site_file.parse(text) catch e { panic("a sample is valid, but: {e.message}") }
}

// Two to seven beds of four rocks, with no rock twice in a row.
fn sequence(edit rng: Rng) -> List<Int> {
  var rock = rng.below(4)
  List.filled_by(rng.between(2, 7), _ => {
    rock = (rock + rng.between(1, 3)) % 4
    rock
  })
}

// One bed in five is a seam, which is thinner than a pixel. A broken log has gaps, and runs that
// cross a contact or end below the last bed.
fn log(edit rng: Rng, beds: [Int], depth: Int, is_broken: Bool) -> Text {
  var text = "", top = 0, cored = 0
  for at, rock in beds {
    is_seam = at > 0 and rng.chance(0.2)
    bottom = top
      + if is_seam { rng.between(1, depth / 2000) } else { rng.between(depth / 20, depth / 3) }
    text += "formation {metres_text(top)} {metres_text(bottom)} Rock {rock}\n"
    while cored < bottom {
      limit = if is_broken and rng.chance(0.25) { bottom + depth / 50 } else { bottom }
      end = min(cored + rng.between(depth / 50, depth / 8), limit)
      if rng.chance(0.8) {
        text += "run {metres_text(cored)} {metres_text(end)} {rng.below(101)}\n"
      }

      cored = end
    }

    top = bottom + if is_broken and rng.chance(0.1) { depth / 15 } else { 0 }
  }

  text
}

// A fault may be upright or level, and may have a point at a borehole or run down one.
fn fault_points(edit rng: Rng, extent: Extent, chainages: [Int]) -> Text {
  at_hole = chainages[rng.below(chainages.size)]
  chainage = at_hole
    + if rng.chance(0.3) { 0 } else { rng.between(-extent.spacing, extent.spacing) / 2 }
  elevation = extent.elevation - rng.below(extent.depth / 2)
  (across, up) = match rng.below(6) {
    0 => (0, extent.depth)
    1 => (-extent.spacing, 0)
    else => (
      rng.between(-extent.spacing, extent.spacing),
      rng.between(1, extent.depth) * (2 * rng.below(2) - 1),
    )
  }

  [chainage, elevation, chainage + across, elevation + up].map(metres_text).join(" ")
}
