// Why a fault that misses the corners of the ground misses all of it.
part of warnings

proof fn corners_tell_the_side(logs: Site, fault: Fault, sign: Int) {
  require sign == 1 or sign == -1
  claim if corners_of(logs) returns corners {
    is_all_on_side(logs, fault, sign)
      == every corner in corners { sign * offset(fault, corner) > 0 }
  }

  spec holes = logs.boreholes
  spec corners = corners_of(logs)
  site.boreholes_are_in_order(holes)
  prove every i in 0..holes.size { is_ground(logs, holes[i].point_at(0)) }

  under_a_collar_is_ground(logs, holes.size - 1, corners[holes.size])
  under_a_collar_is_ground(logs, 0, corners[holes.size + 1])
  if every corner in corners { sign * offset(fault, corner) > 0 } {
    prove every point: Point {
      if is_ground(logs, point) { sign * offset(fault, point) > 0 }
    } by {
      if is_ground(logs, point) and panel_at(holes, point.chainage) is some(panel) {
        spec base = Point { chainage: point.chainage, elevation: logs.lowest_end() }
        blend_of_offsets(fault, corners[holes.size + 1], corners[holes.size], base, sign)
        blend_of_offsets(fault, corners[panel], corners[panel + 1], point, sign)
        prove offset(fault, point)
          == offset(fault, base)
            + (fault.to.chainage - fault.from.chainage) * (point.elevation - base.elevation)
      }
    }
  }
}

proof fn under_a_collar_is_ground(logs: Site, at: Size, point: Point) {
  require at < logs.boreholes.size
  require point.chainage == logs.boreholes[at].chainage
  require logs.lowest_end() <= point.elevation <= logs.boreholes[at].collar
  claim is_ground(logs, point)

  site.boreholes_are_in_order(logs.boreholes)
}

// If both ends of a line are on one side of the fault, so is a point on the line. So is a point
// under the line, if that side is the one below the fault.
proof fn blend_of_offsets(fault: Fault, left: Point, right: Point, point: Point, sign: Int) {
  require sign == 1 or sign == -1
  require left.chainage <= point.chainage <= right.chainage, left.chainage < right.chainage
  require sign * offset(fault, left) > 0, sign * offset(fault, right) > 0

  spec width = right.chainage - left.chainage
  spec along = point.chainage - left.chainage
  spec across = fault.to.chainage - fault.from.chainage
  spec below =
    (left.elevation - point.elevation) * width + (right.elevation - left.elevation) * along
  claim if below == 0 or (below > 0 and sign * across <= 0) { sign * offset(fault, point) > 0 }

  prove offset(fault, point) * width
    == offset(fault, left) * (width - along) + offset(fault, right) * along - across * below
}
