// Works out which stretches of the tunnel lie in each class.
part proofs/schedule

import parallel
import ./blocks
import ./palette { Fill }
import ./rock_class { RockClass, Rqd, classify }
import ./section { Section, panel_at }
import ./site { Chainage, FaultId, Formation, Point, Tunnel }
import ./slicing { TunnelSlice, slices_of }

pub type Rating = rock(RockClass) | unknown | open_air

// These are in the order of the totals.
pub const ratings: List<Rating> = [
  :rock(:very_poor),
  :rock(:poor),
  :rock(:fair),
  :rock(:good),
  :rock(:excellent),
  :unknown,
  :open_air,
]

// One or more slices in a row. The formations and the faults are in the site file's order.
pub data Stretch {
  from: Chainage,
  to: Chainage,
  rating: Rating,
  lowest_rqd: Rqd? = none,
  formations: List<Formation> = [],
  faults: List<FaultId> = [],
}

// The stretches go from one chainage to the other, with no gap or overlap.
pub spec fn covers(stretches: [Stretch], from: Int, to: Int) -> Bool {
  if stretches.is_empty() { return from == to }
  stretches[0].from == from
    and stretches[stretches.size - 1].to == to
    and (every stretch in stretches { stretch.from < stretch.to })
    and every i in 1..stretches.size { stretches[i - 1].to == stretches[i].from }
}

spec fn length_in(stretches: [Stretch], rating: Rating) -> Int {
  stretches.sum(stretch => if stretch.rating == rating { stretch.to - stretch.from } else { 0 })
}

pub spec fn sum_of_totals(stretches: [Stretch]) -> Int {
  ratings.sum(rating => length_in(stretches, rating))
}

spec fn fill_at(section: Section, point: Point) -> Fill {
  palette.fill_for(section.ground_at(point))
}

// A point counts unless it's outside the ground or exactly on a fault.
pub spec fn counts(section: Section, point: Point) -> Bool {
  fill_at(section, point) is not :blank
    and every fault in section.cores.site.faults { blocks.offset(fault, point) != 0 }
}

// The rule for a slice, in terms of how the picture fills each of its points.
spec fn is_rated(section: Section, slice: TunnelSlice, rating: Rating) -> Bool {
  points = slice.points()
  is_open_air = panel_at(section.cores.site.boreholes, slice.middle()) is not none
    and every point in points { fill_at(section, point) is :blank }
  match rating {
    :open_air => is_open_air
    :unknown => not is_open_air
      and ((every point in points { not counts(section, point) }) or any point in points {
        counts(section, point) and fill_at(section, point) is :hatched
      })
    :rock(class) => (any point in points { fill_at(section, point) == :solid(class) })
      and every point in points {
        if counts(section, point) {
          fill_at(section, point) is :solid(shown) and Int(class) <= Int(shown)
        }
      }
  }
}

// The harm to prevent: ground that is poorer than the schedule says, or that nothing is known of.
pub spec fn is_no_better_than_its_ground(section: Section, tunnel: Tunnel, row: Stretch) -> Bool {
  every slice in slices_of(tunnel) {
    every point in slice.points() { is_safe_at(section, row, point) }
  }
}

// If the row has a class, and the point is in it and counts, the point has that class or a better.
pub spec fn is_safe_at(section: Section, row: Stretch, point: Point) -> Bool {
  if row.from <= point.chainage < row.to and row.rating is :rock(class) and counts(section, point) {
    section.ground_at(point) is :known(_, some(found)) and found.rqd >= class.lowest
  }
}

pub fn stretches_of(section: Section, tunnel: Tunnel) -> List<Stretch> {
  spec first = tunnel.floor[0].chainage
  spec last = tunnel.floor[tunnel.floor.size - 1].chainage
  claim covers(result, first, last)
  claim sum_of_totals(result) == last - first
  claim every stretch in result {
    every slice in slices_of(tunnel) {
      if stretch.from < slice.to and slice.from < stretch.to {
        is_rated(section, slice, stretch.rating)
      }
    }
  }

  claim every stretch in result { is_no_better_than_its_ground(section, tunnel, stretch) }

  stretches = joined(parallel.map(slices_of(tunnel), slice => judge(section, slice)))
  proof totals_add_up(stretches, first, last)
  stretches
}

pub fn total_length(stretches: [Stretch], rating: Rating) -> Int {
  claim result == length_in(stretches, rating)

  stretches.sum(stretch => if stretch.rating == rating { stretch.length() } else { 0 })
}

pub fn Stretch.length(self) -> Int { @to - @from }

fn judge(section: Section, slice: TunnelSlice) -> Stretch {
  claim result.from == slice.from and result.to == slice.to
  claim is_rated(section, slice, result.rating)

  logs = section.cores.site
  TunnelSlice { from, to, .. } = slice
  var faults = List<FaultId>()
  for at, fault in logs.faults {
    if slice.touches(fault) { faults.push(FaultId(at)) }
  }

  if panel_at(logs.boreholes, slice.middle()) is none {
    return Stretch { from, to, rating: :unknown, faults }
  }

  Findings { has_ground, has_hatching, lowest_rqd, formations } = survey(section, slice.points())
  if not has_ground { return Stretch { from, to, rating: :open_air } }
  rating: Rating = match lowest_rqd {
    some(rqd) if not has_hatching => :rock(classify(rqd))
    else => :unknown
  }

  Stretch { from, to, rating, lowest_rqd, formations: formations.sorted_by(f => Int(f)), faults }
}

// What is at some points. One that is exactly on a fault is ground, but isn't counted as hatched.
data Findings {
  has_ground: Bool = false,
  has_hatching: Bool = false,
  lowest_rqd: Rqd? = none,
  formations: List<Formation> = [],
}

spec fn are_findings(section: Section, points: [Point], found: Findings) -> Bool {
  found.has_ground == (any point in points { fill_at(section, point) is not :blank })
    and found.has_hatching == (any point in points {
      counts(section, point) and fill_at(section, point) is :hatched
    })
    and (every point in points {
      if section.ground_at(point) is :known(_, some(here)) {
        found.lowest_rqd is some(rqd) and rqd <= here.rqd
      }
    })
    and if found.lowest_rqd is some(rqd) {
      any point in points {
        section.ground_at(point) is :known(_, some(here)) and here.rqd == rqd
      }
    }
}

fn survey(section: Section, points: [Point]) -> Findings {
  claim are_findings(section, points, result)

  var found = Findings {}
  for at, point in points {
    invariant are_findings(section, points[..at], found)

    match section.ground_at(point) {
      :outside => continue
      :unknown => if blocks.block_at(section.cores.site.faults, point) is not none {
        found.has_hatching = true
      }
      :known(formation, estimate) => {
        found.formations.push_unique(formation)
        found.lowest_rqd = lower(found.lowest_rqd, estimate?.rqd)
        if estimate is none { found.has_hatching = true }
      }
    }

    found.has_ground = true
  }

  found
}

pub fn lower(a: Rqd?, b: Rqd?) -> Rqd? {
  if a is some(first) and b is some(second) { min(first, second) } else { a else b }
}

spec fn keeps_ratings(stretches: [Stretch], slices: [Stretch]) -> Bool {
  every stretch in stretches {
    every slice in slices {
      if stretch.from < slice.to and slice.from < stretch.to { stretch.rating == slice.rating }
    }
  }
}

fn joined(slices: [Stretch]) -> List<Stretch> {
  proved require not slices.is_empty()
    and covers(slices, slices[0].from, slices[slices.size - 1].to)
  claim covers(result, slices[0].from, slices[slices.size - 1].to)
  claim keeps_ratings(result, slices)

  var stretches = List<Stretch>()
  for at, next in slices {
    invariant if at > 0 { covers(stretches, slices[0].from, slices[at - 1].to) }
    invariant every stretch in stretches { at > 0 and stretch.to <= slices[at - 1].to }
    invariant keeps_ratings(stretches, slices[..at])

    if edit stretches.last() is some(last) and last.is_like(next) {
      last.to = next.to
      last.lowest_rqd = lower(last.lowest_rqd, next.lowest_rqd)
    } else {
      stretches.push(next)
    }
  }

  stretches
}

pub fn Stretch.is_like(self, other: Stretch) -> Bool {
  @rating == other.rating and @formations == other.formations and @faults == other.faults
}
