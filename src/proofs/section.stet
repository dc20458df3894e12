// Why the section agrees with a borehole's log.
part of section

proof fn placed_at_a_hole(section: Section, at: Size, depth: Depth, formation: Formation) {
  spec holes = section.cores.site.boreholes
  spec faults = section.cores.site.faults

  require at < holes.size

  spec point = holes[at].point_at(depth)
  spec panel = min(at, holes.size - 2)

  require is_logged(holes[at].intervals, depth, formation)
  require every fault in faults { blocks.offset(fault, point) != 0 }

  claim panel_at(holes, point.chainage) == panel
  claim level_of(holes[panel], holes[panel + 1], point) is :drilled
  claim if section.place(panel, point) returns placement {
    placement is some(placed)
      and placed.formation == formation
      and depth == if at == panel { placed.bedding.left } else { placed.bedding.right }
  }

  site.boreholes_are_in_order(holes)
  site.logs_are_in_order(holes[at])
  prove depth < holes[at].depth()
  a_hole_is_in_drilled_ground(holes[panel], holes[panel + 1], depth)
  if blocks.block_at(faults, point) is some(block) {
    prove is_correlated(faults, holes[panel], holes[panel + 1], section.panels[panel])
    prove is_inside(faults, block, point)
    prove section.panels[panel].get(block) is not none
    if section.panels[panel].get(block) is some(found) {
      spec column = if at == panel { found.left } else { found.right }
      prove is_column(faults, holes[at], block, column)
      prove column.reaches(depth) and column.has(depth, formation)
    }
  }
}

proof fn a_hole_is_in_drilled_ground(left: Borehole, right: Borehole, depth: Depth) {
  require left.chainage < right.chainage
  claim if depth < left.depth() { level_of(left, right, left.point_at(depth)) is :drilled }
  claim if depth < right.depth() { level_of(left, right, right.point_at(depth)) is :drilled }
}

proof fn a_run_is_nearest_to_its_middle(sources: [Source], runs: [Run], run: Run) {
  require site.runs_descend(runs), runs.has(run)
  require weighting.are_nearest(sources, runs, run.span.middle())
  claim sources.size == 1 and sources[0].run == run
}
