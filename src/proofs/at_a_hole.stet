// At a borehole, the section agrees with the log. The two theorems come first, and then their
// lemmas.
part of section

// At a borehole, the section has the logged formation. Only a point on a fault is left out.
pub proof fn a_hole_has_its_logged_formation(
  section: Section,
  at: Size,
  depth: Depth,
  formation: Formation,
) {
  spec logs = section.cores.site

  require at < logs.boreholes.size

  spec hole = logs.boreholes[at]
  spec point = hole.point_at(depth)

  require is_logged(hole.intervals, depth, formation)
  require every fault in logs.faults { blocks.offset(fault, point) != 0 }

  claim section.ground_at(point) is :known(drawn, _) and drawn == formation

  placed_at_a_hole(section, at, depth, formation)
}

// At the middle of a run that is valid there, the section has that run's RQD.
pub proof fn a_run_has_its_logged_rqd(section: Section, at: Size, run: Run, formation: Formation) {
  spec logs = section.cores.site

  require at < logs.boreholes.size

  spec hole = logs.boreholes[at]
  spec point = hole.point_at(run.span.middle())

  require hole.runs.has(run), is_valid_source(logs.faults, hole, run, formation, point)

  claim section.ground_at(point) is :known(_, some(found)) and found.rqd == run.rqd

  spec middle = run.span.middle()
  spec runs = section.cores.valid_runs(at, formation, point)
  placed_at_a_hole(section, at, middle, formation)
  prove runs.has(run)
  prove section.ground_at(point) is :known(_, some(_))
  if section.ground_at(point) is :known(_, some(found)) {
    prove weighting.are_nearest(found.sources, runs, middle)
    a_run_is_nearest_to_its_middle(found.sources, runs, run)
  }
}

proof fn placed_at_a_hole(section: Section, at: Size, depth: Depth, formation: Formation) {
  spec holes = section.cores.site.boreholes
  spec faults = section.cores.site.faults

  require at < holes.size

  spec point = holes[at].point_at(depth)
  spec panel = min(at, holes.size - 2)

  require is_logged(holes[at].intervals, depth, formation)
  require every fault in faults { blocks.offset(fault, point) != 0 }

  claim panel_at(holes, point.chainage) == panel
  claim level_of(holes[panel], holes[panel + 1], point) is :drilled
  claim if section.place(panel, point) returns placement {
    placement is some(placed)
      and placed.formation == formation
      and depth == if at == panel { placed.bedding.left } else { placed.bedding.right }
  }

  site.boreholes_are_in_order(holes)
  site.logs_are_in_order(holes[at])
  prove depth < holes[at].depth()
  a_hole_is_in_drilled_ground(holes[panel], holes[panel + 1], depth)
  if blocks.block_at(faults, point) is some(block) {
    prove is_correlated(faults, holes[panel], holes[panel + 1], section.panels[panel])
    prove is_inside(faults, block, point)
    prove section.panels[panel].get(block) is not none
    if section.panels[panel].get(block) is some(found) {
      spec column = if at == panel { found.left } else { found.right }
      prove is_column(faults, holes[at], block, column)
      prove column.reaches(depth) and column.has(depth, formation)
    }
  }
}

proof fn a_hole_is_in_drilled_ground(left: Borehole, right: Borehole, depth: Depth) {
  require left.chainage < right.chainage
  claim if depth < left.depth() { level_of(left, right, left.point_at(depth)) is :drilled }
  claim if depth < right.depth() { level_of(left, right, right.point_at(depth)) is :drilled }
}

proof fn a_run_is_nearest_to_its_middle(sources: [Source], runs: [Run], run: Run) {
  require site.runs_descend(runs), runs.has(run)
  require weighting.are_nearest(sources, runs, run.span.middle())
  claim sources.size == 1 and sources[0].run == run
}
