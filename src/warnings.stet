// Says what the site file has that the section leaves out.
part proofs/warnings

import ./blocks { offset }
import ./section { Section, level_of, panel_at }
import ./site { Fault, Point, Site, Tunnel }

pub fn about(section: Section) -> List<Text> {
  logs = section.cores.site
  missed = logs.faults.filter(fault => misses(logs, fault))
  var lines = section.cores.warnings()
    + missed.map(fault => "fault {fault.name} misses the section, so it isn't drawn")
  if logs.tunnel is some(tunnel) and runs_off(logs, tunnel) {
    lines.push("the tunnel runs off the section, so not all of it is drawn")
  }

  lines
}

// The outline is straight between its corners, so it's all in the plot just if they are.
fn runs_off(logs: Site, tunnel: Tunnel) -> Bool {
  highest = logs.highest_collar()
  lowest = logs.lowest_end()
  tunnel.corners().any(corner => {
    panel_at(logs.boreholes, corner.chainage) is none or not (lowest <= corner.elevation <= highest)
  })
}

// The ground lies between the outer holes, from the surface down to the level of the lowest hole's
// end, whether it's hatched or not.
spec fn is_ground(logs: Site, point: Point) -> Bool {
  panel_at(logs.boreholes, point.chainage) is some(panel)
    and level_of(logs.boreholes[panel], logs.boreholes[panel + 1], point) is not :above_ground
    and point.elevation >= logs.lowest_end()
}

// The sign is 1 for the fault's left, and -1 for its right.
spec fn is_all_on_side(logs: Site, fault: Fault, sign: Int) -> Bool {
  every point: Point {
    if is_ground(logs, point) { sign * offset(fault, point) > 0 }
  }
}

fn misses(logs: Site, fault: Fault) -> Bool {
  claim result == (is_all_on_side(logs, fault, 1) or is_all_on_side(logs, fault, -1))

  proof corners_tell_the_side(logs, fault, 1)
  proof corners_tell_the_side(logs, fault, -1)  // The same goes for the right.
  corners = corners_of(logs)
  corners.all(corner => offset(fault, corner) > 0)
    or corners.all(corner => offset(fault, corner) < 0)
}

// The ground's outline is straight from each of these to the next.
fn corners_of(logs: Site) -> List<Point> {
  holes = logs.boreholes
  elevation = logs.lowest_end()
  holes.map(hole => hole.point_at(0)) + [
    Point { chainage: holes[holes.size - 1].chainage, elevation },
    Point { chainage: holes[0].chainage, elevation },
  ]
}
