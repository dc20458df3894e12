// Linear interpolation between core runs: down each hole, and then across between the two.
import ./rock_class { Rqd }
import ./site { Run }

// A run that a value is drawn from. `hole` is a position in Site.boreholes.
pub data Source { hole: Size, run: Run, weight: i128 } where weight > 0

// The runs whose middles are just above and just below a depth. Past the first or the last middle,
// there's only that run. `runs` are in order of depth.
pub fn down_hole(hole: Size, runs: [Run], depth: Int) -> List<Source> {
  claim every source in result { source.hole == hole and runs.has(source.run) }
  claim result.is_empty() == runs.is_empty()

  if runs.is_empty() { return [] }
  above = runs.partition_point(run => run.span.middle() <= depth)
  upper = runs[max(above - 1, 0)]
  if above == 0 or above == runs.size or upper.span.middle() == depth {
    return [Source { hole, run: upper, weight: 1 }]
  }

  lower = runs[above]
  [
    Source { hole, run: upper, weight: lower.span.middle() - depth },
    Source { hole, run: lower, weight: depth - upper.span.middle() },
  ]
}

// Weighs each hole's sources by how near that hole is. A hole with none leaves it all to the other.
pub fn across(left: [Source], right: [Source], from_left: Size, from_right: Size) -> List<Source> {
  claim every source in result { is_among(source, left) or is_among(source, right) }
  claim result.is_empty() == (left.is_empty() and right.is_empty())

  if left.is_empty() { return copy right }
  if right.is_empty() or from_left == 0 { return copy left }
  if from_right == 0 { return copy right }
  scaled(left, total_weight(right) * from_right) + scaled(right, total_weight(left) * from_left)
}

pub spec fn is_among(source: Source, others: [Source]) -> Bool {
  any other in others { other.hole == source.hole and other.run == source.run }
}

fn total_weight(sources: [Source]) -> i128 { sources.sum(source => source.weight) }

fn scaled(sources: [Source], factor: i128) -> List<Source> {
  sources.map(source => Source { ..source, weight: source.weight * factor })
}

// This rounds down, so that rounding never puts rock in a better class.
pub fn weighted_mean(sources: [Source]) -> Rqd {
  require not sources.is_empty()
  claim result == sources.sum(s => s.weight * s.run.rqd) / sources.sum(s => s.weight)
  claim any source in sources { source.run.rqd <= result }
  claim any source in sources { source.run.rqd >= result }

  spec lowest = (sources.min_by(source => source.run.rqd) else sources[0]).run.rqd
  spec highest = (sources.max_by(source => source.run.rqd) else sources[0]).run.rqd
  var total: i128 = 0, weight: i128 = 0
  for source in sources {
    invariant lowest * weight <= total <= highest * weight

    total += source.weight * source.run.rqd
    weight += source.weight
  }

  Int(total / weight)
}
