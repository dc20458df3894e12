// Says what is at each point of the section.
import ./blocks { Block }
import ./cores { Cores, is_valid_source }
import ./correlation { Column, Correlation, Placement, blend }
import ./rock_class { Rqd }
import ./site { Borehole, Fault, Formation, Point, Site }
import ./weighting { Source }

pub data Estimate { rqd: Rqd, sources: List<Source> }

pub type Ground =
  | outside                      // above the ground, or past the first or last borehole
  | unknown                      // no log says which formation this is
  | known(Formation, Estimate?)  // the estimate is none if there's no valid source

// A panel is the ground between one borehole and the next. It has a correlation for each block that
// either of them enters.
pub type Section { pub readonly cores: Cores, panels: List<Map<Block, Correlation>> }

pub fn Section.new(take site: Site) -> Section {
  claim result.cores.site == old site

  holes = site.boreholes
  panels = List.filled_by(holes.size - 1, i => correlate(site.faults, holes[i], holes[i + 1]))
  Section { cores: Cores(site), panels }
}

fn correlate(faults: [Fault], left: Borehole, right: Borehole) -> Map<Block, Correlation> {
  in_left = blocks.stretches(faults, left)
  in_right = blocks.stretches(faults, right)
  Map.of(
    Set.of(in_left.keys() + in_right.keys()).keys(),
    block => (
      block,
      Correlation(Column(left, in_left.get(block)), Column(right, in_right.get(block))),
    ),
  )
}

// The position of the borehole on the left of the panel that has this chainage.
pub fn panel_at(holes: [Borehole], chainage: Int) -> Size? {
  require holes.size >= 2
  claim if result is some(panel) {
    panel < holes.size - 1 and holes[panel].chainage <= chainage <= holes[panel + 1].chainage
  }

  if chainage == holes[holes.size - 1].chainage and holes[holes.size - 2].chainage <= chainage {
    return holes.size - 2
  }

  passed = holes.partition_point(hole => hole.chainage <= chainage)
  if 0 < passed < holes.size { passed - 1 } else { none }
}

pub fn Section.ground_at(self, point: Point) -> Ground {
  spec site = @cores.site
  claim if result is :known(formation, some(found)) { is_sound(site, formation, point, found) }

  // A formation goes without a value only if neither neighboring hole has a valid source.
  claim if result is :known(formation, none) {
    panel_at(site.boreholes, point.chainage) is some(panel)
      and has_no_source(site, panel, formation, point)
      and has_no_source(site, panel + 1, formation, point)
  }

  panel = panel_at(@cores.site.boreholes, point.chainage) else return :outside
  left = @cores.site.boreholes[panel]
  right = @cores.site.boreholes[panel + 1]
  if is_above_line(left.point_at(0), right.point_at(0), point) { return :outside }
  if not is_above_line(left.point_at(left.depth()), right.point_at(right.depth()), point) {
    return :unknown
  }

  placement = @place(panel, point) else return :unknown
  :known(placement.formation, estimate(@cores, panel, placement, point))
}

fn is_above_line(left: Point, right: Point, point: Point) -> Bool {
  width = right.chainage - left.chainage
  along = point.chainage - left.chainage
  point.elevation * width > blend(left.elevation, right.elevation, along, width)
}

fn Section.place(self, panel: Size, point: Point) -> Placement? {
  block = try blocks.block_at(@cores.site.faults, point)
  (try @panels[panel].get(block)).place(point)
}

// The value is the mean of logged runs that are valid for the point, and is within their range.
pub spec fn is_sound(site: Site, formation: Formation, point: Point, found: Estimate) -> Bool {
  (every source in found.sources {
    source.hole < site.boreholes.size
      and site.boreholes[source.hole].runs.has(source.run)
      and is_valid_source(site.faults, site.boreholes[source.hole], source.run, formation, point)
  })
    and (any source in found.sources { source.run.rqd <= found.rqd })
    and (any source in found.sources { source.run.rqd >= found.rqd })
    and found.rqd == weighting.weighted_mean(found.sources)
}

pub spec fn has_no_source(site: Site, hole: Int, formation: Formation, point: Point) -> Bool {
  0 <= hole < site.boreholes.size and every run in site.boreholes[hole].runs {
    not is_valid_source(site.faults, site.boreholes[hole], run, formation, point)
  }
}

fn estimate(cores: Cores, panel: Size, placement: Placement, point: Point) -> Estimate? {
  require panel < cores.site.boreholes.size - 1
  claim if result is some(found) { is_sound(cores.site, placement.formation, point, found) }
  claim if result is none {
    has_no_source(cores.site, panel, placement.formation, point)
      and has_no_source(cores.site, panel + 1, placement.formation, point)
  }

  left_runs = cores.valid_runs(panel, placement.formation, point)
  right_runs = cores.valid_runs(panel + 1, placement.formation, point)
  sources = weighting.across(
    weighting.down_hole(panel, left_runs, placement.bedding.left),
    weighting.down_hole(panel + 1, right_runs, placement.bedding.right),
    point.chainage - cores.site.boreholes[panel].chainage,
    cores.site.boreholes[panel + 1].chainage - point.chainage,
  )
  if sources.is_empty() { return none }
  Estimate { rqd: weighting.weighted_mean(sources), sources }
}
