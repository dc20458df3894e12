// Says what is at each point of the section.
part proofs/at_a_hole, proofs/one_rock

import ./blocks { Block, is_inside, is_stretch, side_at }
import ./column { Column, are_one_rock }
import ./cores { Cores, is_valid_source }
import ./correlation { Correlation, Placement, Tie, blend }
import ./rock_class { Rqd }
import ./site { Borehole, Boreholes, Depth, Fault, Formation, Point, Run, Site, is_logged }
import ./weighting { Neighbor, Source }

pub data Estimate { rqd: Rqd, sources: List<Source> }

pub type Ground =
  | outside                      // above the ground, or past the first or last borehole
  | unknown                      // no log says which formation this is
  | known(Formation, Estimate?)  // the estimate is none if there's no valid source

// A panel is the ground between one borehole and the next. It has a correlation for each block that
// either of them enters.
pub type Section { pub readonly cores: Cores, panels: List<Map<Block, Correlation>> }
  claim @panels.size == @cores.site.boreholes.size - 1
  claim every i, panel in @panels {
    is_correlated(@cores.site.faults, @cores.site.boreholes[i], @cores.site.boreholes[i + 1], panel)
  }

pub fn Section.ground_at(self, point: Point) -> Ground {
  spec site = @cores.site
  claim if result is :known(formation, some(found)) { is_sound(site, formation, point, found) }

  // A formation goes without a value only if neither neighboring hole has a valid source.
  claim if result is :known(formation, none) {
    panel_at(site.boreholes, point.chainage) is some(panel)
      and has_no_source(site, panel, formation, point)
      and has_no_source(site, panel + 1, formation, point)
  }

  // A formation is one that a neighboring hole logged on the point's side of every fault.
  claim if result is :known(formation, _) {
    panel_at(site.boreholes, point.chainage) is some(panel)
      and (is_logged_in_block(site.faults, site.boreholes[panel], formation, point)
        or is_logged_in_block(site.faults, site.boreholes[panel + 1], formation, point))
  }

  // All the ground between the surface and the ends of the holes is placed, and no other.
  claim match panel_at(site.boreholes, point.chainage) {
    none => result is :outside
    some(panel) => match level_of(site.boreholes[panel], site.boreholes[panel + 1], point) {
      :above_ground => result is :outside
      :below_holes => result is :unknown
      :drilled => match @place(panel, point) {
        none => result is :unknown
        some(placed) => result is :known(formation, found)
          and formation == placed.formation
          and (if found is some(value) { is_interpolated(@cores, panel, placed, point, value) })
      }
    }
  }

  panel = panel_at(@cores.site.boreholes, point.chainage) else return :outside
  left = @cores.site.boreholes[panel]
  right = @cores.site.boreholes[panel + 1]
  if is_above_line(left.point_at(0), right.point_at(0), point) { return :outside }
  if not is_above_line(left.point_at(left.depth()), right.point_at(right.depth()), point) {
    return :unknown
  }

  placement = @place(panel, point) else return :unknown
  :known(placement.formation, estimate(@cores, panel, placement, point))
}

// The position of the borehole on the left of the panel that has this chainage.
pub fn panel_at(holes: Boreholes, chainage: Int) -> Size? {
  claim (result is not none) == (holes[0].chainage <= chainage <= holes[holes.size - 1].chainage)
  claim if result is some(panel) {
    panel < holes.size - 1 and holes[panel].chainage <= chainage <= holes[panel + 1].chainage
  }

  if chainage == holes[holes.size - 1].chainage { return holes.size - 2 }
  passed = holes.partition_point(hole => hole.chainage <= chainage)
  if 0 < passed < holes.size { passed - 1 } else { none }
}

fn is_above_line(left: Point, right: Point, point: Point) -> Bool {
  width = right.chainage - left.chainage
  along = point.chainage - left.chainage
  point.elevation * width > blend(left.elevation, right.elevation, along, width)
}

fn Section.place(self, panel: Size, point: Point) -> Placement? {
  require panel < @panels.size
  spec faults = @cores.site.faults
  spec left = @cores.site.boreholes[panel]
  spec right = @cores.site.boreholes[panel + 1]
  claim if result is some(placed) {
    is_logged_at(faults, left, placed.bedding.left, placed.formation, point)
      or is_logged_at(faults, right, placed.bedding.right, placed.formation, point)
  }

  // A point that isn't on a fault is placed by its block's correlation, if either hole enters that.
  claim if blocks.block_at(faults, point) is some(block) {
    match @panels[panel].get(block) {
      some(found) => result == found.place(point)
      none => result is none
    }
  }

  block = try blocks.block_at(@cores.site.faults, point)
  (try @panels[panel].get(block)).place(point)
}

fn estimate(cores: Cores, panel: Size, placement: Placement, point: Point) -> Estimate? {
  require panel < cores.site.boreholes.size - 1
  claim if result is some(found) { is_sound(cores.site, placement.formation, point, found) }
  claim if result is some(found) { is_interpolated(cores, panel, placement, point, found) }
  claim if result is none {
    has_no_source(cores.site, panel, placement.formation, point)
      and has_no_source(cores.site, panel + 1, placement.formation, point)
  }

  left_runs = cores.valid_runs(panel, placement.formation, point)
  right_runs = cores.valid_runs(panel + 1, placement.formation, point)
  sources = weighting.across(
    weighting.down_hole(panel, left_runs, placement.bedding.left),
    weighting.down_hole(panel + 1, right_runs, placement.bedding.right),
    point.chainage - cores.site.boreholes[panel].chainage,
    cores.site.boreholes[panel + 1].chainage - point.chainage,
  )
  if sources.is_empty() { return none }
  Estimate { rqd: weighting.weighted_mean(sources), sources }
}

// Lines across the panel along which there may be a contact. One may run on past its own block.
pub fn Section.logged_edges(self, panel: Size) -> Set<Tie> {
  var lines = Set<Tie>()
  for _, correlation in @panels[panel] { lines.extend(correlation.logged_edges()) }
  lines
}

pub fn Section.new(take site: Site) -> Section {
  claim result.cores.site == old site

  holes = site.boreholes
  panels = List.filled_by(holes.size - 1, i => correlate(site.faults, holes[i], holes[i + 1]))
  Section { cores: Cores(site), panels }
}

fn correlate(faults: [Fault], left: Borehole, right: Borehole) -> Map<Block, Correlation> {
  claim is_correlated(faults, left, right, result)

  in_left = blocks.stretches(faults, left)
  in_right = blocks.stretches(faults, right)
  entered = Set.of(in_left.keys() + in_right.keys()).keys()

  // Map.of would make the same map, but the claim couldn't be proved. Column.new has a guard, so
  // inside a closure the prover doesn't know that it returns.
  var panel = Map<Block, Correlation>()
  for at, block in entered {
    invariant every done in entered[..at] { panel.has(done) }
    invariant every done, found in panel { is_correlation_of(faults, left, right, done, found) }

    panel[block] = Correlation(Column(left, in_left.get(block)), Column(right, in_right.get(block)))
  }

  panel
}

spec fn is_correlated(
  faults: [Fault],
  left: Borehole,
  right: Borehole,
  panel: Map<Block, Correlation>,
) -> Bool {
  every block: Block {
    if panel.get(block) is some(found) {
      is_correlation_of(faults, left, right, block, found)
    } else {
      is_stretch(faults, left, block, none) and is_stretch(faults, right, block, none)
    }
  }
}

spec fn is_correlation_of(
  faults: [Fault],
  left: Borehole,
  right: Borehole,
  block: Block,
  found: Correlation,
) -> Bool {
  is_column(faults, left, block, found.left)
    and is_column(faults, right, block, found.right)
    and (if are_one_rock(found.left, found.right) { found.follows_surface() })
}

spec fn is_column(faults: [Fault], hole: Borehole, block: Block, column: Column) -> Bool {
  column.is_part_of(hole) and is_stretch(faults, hole, block, column.stretch)
}

pub type Level = above_ground | drilled | below_holes

// The surface runs straight from collar to collar, and the drilled ground ends at a straight line
// from the end of one hole to the end of the other.
pub spec fn level_of(left: Borehole, right: Borehole, point: Point) -> Level {
  width = right.chainage - left.chainage
  along = point.chainage - left.chainage
  below_surface = (left.collar - point.elevation) * width + (right.collar - left.collar) * along
  drilled = left.depth() * width + (right.depth() - left.depth()) * along
  if below_surface < 0 {
    :above_ground
  } else if below_surface < drilled {
    :drilled
  } else {
    :below_holes
  }
}

pub spec fn is_logged_in_block(
  faults: [Fault],
  hole: Borehole,
  formation: Formation,
  point: Point,
) -> Bool {
  any depth: Depth { is_logged_at(faults, hole, depth, formation, point) }
}

// The hole has this formation at this depth, and is on the point's side of every fault there.
spec fn is_logged_at(
  faults: [Fault],
  hole: Borehole,
  depth: Int,
  formation: Formation,
  point: Point,
) -> Bool {
  logged = Depth.of(depth) else return false
  is_logged(hole.intervals, logged, formation) and every fault in faults {
    side = side_at(fault, hole, logged)
    side is not :neither and side == blocks.side_of(fault, point, point)
  }
}

// The value is the mean of logged runs that are valid for the point, and is within their range.
pub spec fn is_sound(site: Site, formation: Formation, point: Point, found: Estimate) -> Bool {
  (every source in found.sources {
    source.hole < site.boreholes.size
      and site.boreholes[source.hole].runs.has(source.run)
      and is_valid_source(site.faults, site.boreholes[source.hole], source.run, formation, point)
  })
    and (any source in found.sources { source.run.rqd <= found.rqd })
    and (any source in found.sources { source.run.rqd >= found.rqd })
    and found.rqd == weighting.weighted_mean(found.sources)
}

pub spec fn has_no_source(site: Site, hole: Int, formation: Formation, point: Point) -> Bool {
  0 <= hole < site.boreholes.size and every run in site.boreholes[hole].runs {
    not is_valid_source(site.faults, site.boreholes[hole], run, formation, point)
  }
}

// The value is drawn from the valid runs that are nearest to the point's bedding in each hole.
spec fn is_interpolated(
  cores: Cores,
  panel: Size,
  placement: Placement,
  point: Point,
  found: Estimate,
) -> Bool {
  panel < cores.site.boreholes.size - 1
    and weighting.is_interpolated(
      found.sources,
      Neighbor {
        runs: cores.valid_runs(panel, placement.formation, point),
        depth: placement.bedding.left,
        distance: point.chainage - cores.site.boreholes[panel].chainage,
      },
      Neighbor {
        runs: cores.valid_runs(panel + 1, placement.formation, point),
        depth: placement.bedding.right,
        distance: cores.site.boreholes[panel + 1].chainage - point.chainage,
      },
    )
}
