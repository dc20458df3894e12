// One rock follows the surface, and isn't hatched. The two theorems come first, and then their
// lemmas.
part of section

// The hole's collar is on the point's side of every fault, and it logged no other formation there.
spec fn begins_in_one_rock(faults: [Fault], hole: Borehole, rock: Formation, point: Point) -> Bool {
  collar = hole.point_at(0)
  hole.depth() > 0
    and (every fault in faults {
      blocks.side_of(fault, collar, collar) == blocks.side_of(fault, point, point)
    })
    and every depth: Depth, other: Formation {
      if is_logged_at(faults, hole, depth, other, point) { other == rock }
    }
}

// In whole millimetres, rounded down.
spec fn depth_below_surface(left: Borehole, right: Borehole, point: Point) -> Int {
  width = right.chainage - left.chainage
  rise = (right.collar - left.collar) * (point.chainage - left.chainage)
  left.collar - point.elevation + if width > 0 { rise.floor_div(width) } else { 0 }
}

// Where both holes begin in one rock, a point draws on each at its own depth below the surface.
pub proof fn one_rock_follows_the_surface(
  section: Section,
  panel: Size,
  rock: Formation,
  point: Point,
) {
  spec logs = section.cores.site

  require panel < logs.boreholes.size - 1, panel_at(logs.boreholes, point.chainage) == panel

  spec left = logs.boreholes[panel]
  spec right = logs.boreholes[panel + 1]
  spec depth = depth_below_surface(left, right, point)

  require begins_in_one_rock(logs.faults, left, rock, point)
  require begins_in_one_rock(logs.faults, right, rock, point)

  claim if section.ground_at(point) is :known(_, some(found)) {
    is_interpolated(
      section.cores,
      panel,
      Placement { formation: rock, bedding: Tie { left: depth, right: depth } },
      point,
      found,
    )
  }

  placed_in_one_rock(section, panel, rock, point)
}

// The hole logged this rock from its collar to its end, all on the point's side of every fault.
spec fn is_all_one_rock(faults: [Fault], hole: Borehole, rock: Formation, point: Point) -> Bool {
  hole.depth() > 0 and every depth in 0..hole.depth() {
    is_logged(hole.intervals, depth, rock) and every fault in faults {
      blocks.offset(fault, point) != 0
        and blocks.side_of(fault, hole.point_at(depth), hole.point_at(depth))
          == blocks.side_of(fault, point, point)
    }
  }
}

// Between two such holes, all the drilled ground has an RQD, so long as either has a valid run.
pub proof fn one_rock_is_never_hatched(
  section: Section,
  panel: Size,
  rock: Formation,
  point: Point,
) {
  spec logs = section.cores.site

  require panel < logs.boreholes.size - 1, panel_at(logs.boreholes, point.chainage) == panel

  spec left = logs.boreholes[panel]
  spec right = logs.boreholes[panel + 1]

  require level_of(left, right, point) is :drilled
  require is_all_one_rock(logs.faults, left, rock, point)
  require is_all_one_rock(logs.faults, right, rock, point)
  require not (has_no_source(logs, panel, rock, point)
    and has_no_source(logs, panel + 1, rock, point))

  claim section.ground_at(point) is :known(drawn, some(_)) and drawn == rock

  all_one_rock_begins_in_it(logs.faults, left, rock, point)
  all_one_rock_begins_in_it(logs.faults, right, rock, point)  // So the rule above applies.
  placed_in_one_rock(section, panel, rock, point)
  drilled_ground_is_above_an_end(left, right, point)
}

proof fn placed_in_one_rock(section: Section, panel: Size, rock: Formation, point: Point) {
  spec holes = section.cores.site.boreholes
  spec faults = section.cores.site.faults

  require panel < holes.size - 1

  spec left = holes[panel]
  spec right = holes[panel + 1]
  spec depth = depth_below_surface(left, right, point)

  require left.chainage <= point.chainage <= right.chainage
  require begins_in_one_rock(faults, left, rock, point)
  require begins_in_one_rock(faults, right, rock, point)

  claim if section.place(panel, point) returns placement {
    if placement is some(placed) {
      placed.formation == rock and placed.bedding.left == depth and placed.bedding.right == depth
    } else {
      not (is_all_one_rock(faults, left, rock, point)
        and is_all_one_rock(faults, right, rock, point)
        and 0 <= depth < max(left.depth(), right.depth()))
    }
  }

  if blocks.block_at(faults, point) is some(block) {
    prove is_correlated(faults, left, right, section.panels[panel])
    if section.panels[panel].get(block) is some(found) {
      column_of_one_rock(faults, left, block, found.left, rock, point)
      column_of_one_rock(faults, right, block, found.right, rock, point)
      column.one_rock_is_recognized(found.left, found.right, rock)
      prove found.follows_surface()
      spec tie = found.bedding_at(point.chainage, point.elevation).tie
      only_one_depth_fits(left, right, point, tie.left)
    }
  }
}

// A line that is this deep in both holes passes through the point, or less than a millimetre over
// it.
proof fn only_one_depth_fits(left: Borehole, right: Borehole, point: Point, depth: Int) {
  spec from_left = point.chainage - left.chainage
  spec from_right = right.chainage - point.chainage
  spec miss = (left.collar - depth - point.elevation) * from_right
    + (right.collar - depth - point.elevation) * from_left

  require 0 <= miss < from_left + from_right

  claim depth == depth_below_surface(left, right, point)
}

proof fn column_of_one_rock(
  faults: [Fault],
  hole: Borehole,
  block: Block,
  column: Column,
  rock: Formation,
  point: Point,
) {
  require is_inside(faults, block, point), is_column(faults, hole, block, column)
  require begins_in_one_rock(faults, hole, rock, point)
  claim column.reaches(0) and column.has_only(rock)
  claim if is_all_one_rock(faults, hole, rock, point) {
    every depth: Int { column.reaches(depth) == column.has(depth, rock) }
      and every depth in 0..hole.depth() { column.reaches(depth) }
  }
}

proof fn all_one_rock_begins_in_it(faults: [Fault], hole: Borehole, rock: Formation, point: Point) {
  require is_all_one_rock(faults, hole, rock, point)
  claim begins_in_one_rock(faults, hole, rock, point)

  site.logs_are_in_order(hole)
}

proof fn drilled_ground_is_above_an_end(left: Borehole, right: Borehole, point: Point) {
  require left.chainage <= point.chainage <= right.chainage, left.chainage < right.chainage
  require level_of(left, right, point) is :drilled
  claim 0 <= depth_below_surface(left, right, point) < max(left.depth(), right.depth())
}
