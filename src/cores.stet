// Decides which core runs a point's RQD may be drawn from.
import ./blocks { Block, is_between, offset }
import ./site { Borehole, Depth, Fault, Formation, Point, Run, Site, runs_descend }

// The spec's rule: the whole run is in this formation, and on the point's side of every fault.
pub spec fn is_valid_source(
  faults: [Fault],
  hole: Borehole,
  run: Run,
  formation: Formation,
  point: Point,
) -> Bool {
  is_in_formation(hole, run, formation) and every fault in faults {
    is_on_same_side(fault, hole.point_at(run.span.top), hole.point_at(run.span.bottom), point)
  }
}

pub spec fn is_in_formation(hole: Borehole, run: Run, formation: Formation) -> Bool {
  any interval in hole.intervals {
    interval.formation == formation
      and interval.span.top <= run.span.top
      and run.span.bottom <= interval.span.bottom
  }
}

// One end of the run may touch the fault.
pub spec fn is_on_same_side(fault: Fault, top: Point, bottom: Point, point: Point) -> Bool {
  a = offset(fault, top)
  b = offset(fault, bottom)
  (offset(fault, point) > 0 and a >= 0 and b >= 0 and a + b > 0)
    or (offset(fault, point) < 0 and a <= 0 and b <= 0 and a + b < 0)
}

// The harm that the rule is there to prevent: no fault runs between the point and any of the core.
pub proof fn no_core_is_across_a_fault(
  fault: Fault,
  hole: Borehole,
  run: Run,
  depth: Depth,
  formation: Formation,
  point: Point,
  faults: [Fault],
) {
  require faults.has(fault), is_valid_source(faults, hole, run, formation, point)
  require run.span.top < depth < run.span.bottom
  claim offset(fault, hole.point_at(depth)) * offset(fault, point) > 0
  claim not is_between(
    fault,
    Point { chainage: hole.chainage, elevation: hole.collar - depth },
    point,
  )

  blocks.offsets_tell_the_sides(fault, hole.point_at(depth), point)
  spec across = fault.to.chainage - fault.from.chainage
  spec inside = offset(fault, hole.point_at(depth))
  prove offset(fault, hole.point_at(run.span.top)) == inside + across * (depth - run.span.top)
  prove offset(fault, hole.point_at(run.span.bottom)) == inside - across * (run.span.bottom - depth)

  // The offset changes steadily down the run, so its inside is on the side that its ends are.
  prove if offset(fault, point) > 0 { inside > 0 } else { inside < 0 }
}

// Nor is the rule too strict: only a fault that is in the way rules out a run of the formation.
pub proof fn core_with_no_fault_in_the_way_is_valid(
  faults: [Fault],
  hole: Borehole,
  run: Run,
  formation: Formation,
  point: Point,
) {
  spec top = hole.point_at(run.span.top)
  spec bottom = hole.point_at(run.span.bottom)

  require is_in_formation(hole, run, formation)
  require every fault in faults {
    not is_between(fault, top, point) and not is_between(fault, bottom, point)
  }

  claim is_valid_source(faults, hole, run, formation, point)

  prove every fault in faults { is_on_same_side(fault, top, bottom, point) } by {
    blocks.offsets_tell_the_sides(fault, top, point)
    blocks.offsets_tell_the_sides(fault, bottom, point)  // Both ends are on the point's side.
  }
}

// One formation within one fault block.
pub data Domain { formation: Formation, block: Block }

// A site with each hole's runs grouped by domain. Those in no one domain are kept under none.
pub type Cores { pub readonly site: Site, groups: List<Map<Domain?, List<Run>>> }
  claim @groups.size == @site.boreholes.size
  claim every i in 0..@groups.size { is_grouped(@site.faults, @site.boreholes[i], @groups[i]) }

spec fn is_grouped(faults: [Fault], hole: Borehole, groups: Map<Domain?, List<Run>>) -> Bool {
  (every domain, runs in groups {
    runs_descend(runs) and every run in runs {
      hole.runs.has(run) and domain_of(faults, hole, run) == domain
    }
  })
    and every run in hole.runs {
      groups.get(domain_of(faults, hole, run)) is some(runs) and runs.has(run)
    }
}

pub fn Cores.new(take site: Site) -> Cores {
  claim result.site == old site

  groups = site.boreholes.map(hole => group_runs(site.faults, hole))
  Cores { site, groups }
}

fn group_runs(faults: [Fault], hole: Borehole) -> Map<Domain?, List<Run>> {
  claim is_grouped(faults, hole, result)

  proof site.logs_are_in_order(hole)
  hole.runs.group_by(run => domain_of(faults, hole, run))
}

fn domain_of(faults: [Fault], hole: Borehole, run: Run) -> Domain? {
  Domain { formation: try formation_of(hole, run), block: try block_of(faults, hole, run) }
}

fn formation_of(hole: Borehole, run: Run) -> Formation? {
  hole.intervals.first_where(
    interval => interval.span.top <= run.span.top and run.span.bottom <= interval.span.bottom
  )?.formation
}

fn block_of(faults: [Fault], hole: Borehole, run: Run) -> Block? {
  blocks.block_of_piece(faults, hole.point_at(run.span.top), hole.point_at(run.span.bottom))
}

// The runs of one hole that are valid sources for a point in this formation, in order of depth.
pub fn Cores.valid_runs(self, hole: Size, formation: Formation, point: Point) -> [Run] {
  require hole < @site.boreholes.size
  spec borehole = @site.boreholes[hole]
  claim runs_descend(result)
  claim every run in result {
    borehole.runs.has(run) and is_valid_source(@site.faults, borehole, run, formation, point)
  }

  claim every run in borehole.runs {
    if is_valid_source(@site.faults, borehole, run, formation, point) { result.has(run) }
  }

  prove every run in borehole.runs {
    is_valid_source(@site.faults, borehole, run, formation, point)
      == (blocks.block_at(@site.faults, point) is some(found)
        and domain_of(@site.faults, borehole, run) == Domain { formation, block: found })
  }

  block = blocks.block_at(@site.faults, point) else return []
  @groups[hole].get(Domain { formation, block }) else []
}

// A line for each run that is a valid source for no point, which says why.
pub fn Cores.warnings(self) -> List<Text> {
  var lines = List<Text>()
  for at, hole in @site.boreholes {
    left_out = @groups[at].get(none) else continue
    for run in left_out {
      reason = if block_of(@site.faults, hole, run) is none {
        "crosses a fault or lies along one"
      } else {
        "isn't within one logged formation"
      }

      lines.push("{hole.name}, {run.span.text()} (RQD {run.rqd}) isn't interpolated: it {reason}")
    }
  }

  lines
}
