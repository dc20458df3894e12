// Why the section agrees with a borehole's log, and why one rock follows the surface.
part of section

proof fn placed_at_a_hole(section: Section, at: Size, depth: Depth, formation: Formation) {
  spec holes = section.cores.site.boreholes
  spec faults = section.cores.site.faults

  require at < holes.size

  spec point = holes[at].point_at(depth)
  spec panel = min(at, holes.size - 2)

  require is_logged(holes[at].intervals, depth, formation)
  require every fault in faults { blocks.offset(fault, point) != 0 }

  claim panel_at(holes, point.chainage) == panel
  claim level_of(holes[panel], holes[panel + 1], point) is :drilled
  claim if section.place(panel, point) returns placement {
    placement is some(placed)
      and placed.formation == formation
      and depth == if at == panel { placed.bedding.left } else { placed.bedding.right }
  }

  site.boreholes_are_in_order(holes)
  site.logs_are_in_order(holes[at])
  prove depth < holes[at].depth()
  a_hole_is_in_drilled_ground(holes[panel], holes[panel + 1], depth)
  if blocks.block_at(faults, point) is some(block) {
    prove is_correlated(faults, holes[panel], holes[panel + 1], section.panels[panel])
    prove is_inside(faults, block, point)
    prove section.panels[panel].get(block) is not none
    if section.panels[panel].get(block) is some(found) {
      spec column = if at == panel { found.left } else { found.right }
      prove is_column(faults, holes[at], block, column)
      prove column.reaches(depth) and column.has(depth, formation)
    }
  }
}

proof fn a_hole_is_in_drilled_ground(left: Borehole, right: Borehole, depth: Depth) {
  require left.chainage < right.chainage
  claim if depth < left.depth() { level_of(left, right, left.point_at(depth)) is :drilled }
  claim if depth < right.depth() { level_of(left, right, right.point_at(depth)) is :drilled }
}

proof fn a_run_is_nearest_to_its_middle(sources: [Source], runs: [Run], run: Run) {
  require site.runs_descend(runs), runs.has(run)
  require weighting.are_nearest(sources, runs, run.span.middle())
  claim sources.size == 1 and sources[0].run == run
}

proof fn placed_in_one_rock(section: Section, panel: Size, rock: Formation, point: Point) {
  spec holes = section.cores.site.boreholes
  spec faults = section.cores.site.faults

  require panel < holes.size - 1

  spec left = holes[panel]
  spec right = holes[panel + 1]
  spec depth = depth_below_surface(left, right, point)

  require left.chainage <= point.chainage <= right.chainage
  require begins_in_one_rock(faults, left, rock, point)
  require begins_in_one_rock(faults, right, rock, point)

  claim if section.place(panel, point) returns placement {
    if placement is some(placed) {
      placed.formation == rock and placed.bedding.left == depth and placed.bedding.right == depth
    } else {
      not (is_all_one_rock(faults, left, rock, point)
        and is_all_one_rock(faults, right, rock, point)
        and 0 <= depth < max(left.depth(), right.depth()))
    }
  }

  if blocks.block_at(faults, point) is some(block) {
    prove is_correlated(faults, left, right, section.panels[panel])
    if section.panels[panel].get(block) is some(found) {
      column_of_one_rock(faults, left, block, found.left, rock, point)
      column_of_one_rock(faults, right, block, found.right, rock, point)
      column.one_rock_is_recognized(found.left, found.right, rock)
      prove found.follows_surface()
      spec tie = found.bedding_at(point.chainage, point.elevation).tie
      only_one_depth_fits(left, right, point, tie.left)
    }
  }
}

// A line that is this deep in both holes passes through the point, or less than a millimetre over
// it.
proof fn only_one_depth_fits(left: Borehole, right: Borehole, point: Point, depth: Int) {
  spec from_left = point.chainage - left.chainage
  spec from_right = right.chainage - point.chainage
  spec miss = (left.collar - depth - point.elevation) * from_right
    + (right.collar - depth - point.elevation) * from_left

  require 0 <= miss < from_left + from_right

  claim depth == depth_below_surface(left, right, point)
}

proof fn column_of_one_rock(
  faults: [Fault],
  hole: Borehole,
  block: Block,
  column: Column,
  rock: Formation,
  point: Point,
) {
  require is_inside(faults, block, point), is_column(faults, hole, block, column)
  require begins_in_one_rock(faults, hole, rock, point)
  claim column.reaches(0) and column.has_only(rock)
  claim if is_all_one_rock(faults, hole, rock, point) {
    every depth: Int { column.reaches(depth) == column.has(depth, rock) }
      and every depth in 0..hole.depth() { column.reaches(depth) }
  }
}

proof fn all_one_rock_begins_in_it(faults: [Fault], hole: Borehole, rock: Formation, point: Point) {
  require is_all_one_rock(faults, hole, rock, point)
  claim begins_in_one_rock(faults, hole, rock, point)

  site.logs_are_in_order(hole)
}

proof fn drilled_ground_is_above_an_end(left: Borehole, right: Borehole, point: Point) {
  require left.chainage <= point.chainage <= right.chainage, left.chainage < right.chainage
  require level_of(left, right, point) is :drilled
  claim 0 <= depth_below_surface(left, right, point) < max(left.depth(), right.depth())
}
