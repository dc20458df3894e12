// Linear interpolation between core runs: down each hole, and then across between the two.
import ./rock_class { Rqd }
import ./site { Run, runs_descend }

// A run that a value is drawn from. `hole` is a position in Site.boreholes.
pub data Source { hole: Size, run: Run, weight: i128 } where weight > 0

// The runs whose middles are just above and just below a depth. Past the first or the last middle,
// there's only that run.
pub fn down_hole(hole: Size, runs: [Run], depth: Int) -> List<Source> {
  proved require runs_descend(runs)
  claim are_nearest(result, runs, depth)
  claim every source in result { source.hole == hole and runs.has(source.run) }
  claim result.is_empty() == runs.is_empty()

  if runs.is_empty() { return [] }
  above = runs.partition_point(run => run.span.middle() <= depth)
  upper = runs[max(above - 1, 0)]
  if above == 0 or above == runs.size or upper.span.middle() == depth {
    return [Source { hole, run: upper, weight: 1 }]
  }

  lower = runs[above]
  [
    Source { hole, run: upper, weight: lower.span.middle() - depth },
    Source { hole, run: lower, weight: depth - upper.span.middle() },
  ]
}

// No other run's middle is nearer on either side, and two runs balance at the depth, as on a lever.
pub spec fn are_nearest(sources: [Source], runs: [Run], depth: Int) -> Bool {
  if sources.is_empty() { return runs.is_empty() }
  upper = sources[0].run.span.middle()
  if sources.size == 1 {
    return runs.has(sources[0].run)
      and (depth == upper
        or (depth < upper and every run in runs { run.span.middle() >= upper })
        or (depth > upper and every run in runs { run.span.middle() <= upper }))
  }

  lower = sources[1].run.span.middle()
  sources.size == 2
    and runs.has(sources[0].run)
    and runs.has(sources[1].run)
    and upper < depth < lower
    and sources[0].weight * (depth - upper) == sources[1].weight * (lower - depth)
    and every run in runs { not (upper < run.span.middle() < lower) }
}

// Where a point is from one hole: the valid runs there, the depth at which the point's bedding
// reaches it, and the distance to it.
pub spec data Neighbor { runs: [Run], depth: Int, distance: Int }

// The sources are each hole's nearest runs, and the two holes balance at the point. A hole that
// has runs is left out only if the point is at the other, and that one has some too.
pub spec fn is_interpolated(sources: [Source], left: Neighbor, right: Neighbor) -> Bool {
  if right.runs.is_empty() or (left.distance == 0 and not left.runs.is_empty()) {
    return are_nearest(sources, left.runs, left.depth)
  }

  if left.runs.is_empty() or right.distance == 0 {
    return are_nearest(sources, right.runs, right.depth)
  }

  any cut in 1..sources.size {
    are_nearest(sources[..cut], left.runs, left.depth)
      and are_nearest(sources[cut..], right.runs, right.depth)
      and sources[..cut].sum(s => s.weight) * left.distance
        == sources[cut..].sum(s => s.weight) * right.distance
  }
}

// Weighs each hole's sources by how near that hole is. A hole with none leaves it all to the other.
pub fn across(left: [Source], right: [Source], from_left: Size, from_right: Size) -> List<Source> {
  claim every source in result { is_among(source, left) or is_among(source, right) }
  claim result.is_empty() == (left.is_empty() and right.is_empty())
  claim every a: Neighbor, b: Neighbor {
    if are_nearest(left, a.runs, a.depth)
        and a.distance == from_left
        and are_nearest(right, b.runs, b.depth)
        and b.distance == from_right {
      is_interpolated(result, a, b)
    }
  }

  if left.is_empty() { return copy right }
  if right.is_empty() or from_left == 0 { return copy left }
  if from_right == 0 { return copy right }
  left_part = scaled(left, total_weight(right) * from_right)
  right_part = scaled(right, total_weight(left) * from_left)
  spec both = left_part + right_part
  prove both[..left.size] == left_part and both[left.size..] == right_part
  prove left_part.sum(s => s.weight) * from_left == right_part.sum(s => s.weight) * from_right
  left_part + right_part
}

pub spec fn is_among(source: Source, others: [Source]) -> Bool {
  any other in others { other.hole == source.hole and other.run == source.run }
}

fn total_weight(sources: [Source]) -> i128 { sources.sum(source => source.weight) }

fn scaled(sources: [Source], factor: i128) -> List<Source> {
  claim result.sum(s => s.weight) == sources.sum(s => s.weight) * factor
  claim every hole: Neighbor {
    if are_nearest(sources, hole.runs, hole.depth) { are_nearest(result, hole.runs, hole.depth) }
  }

  heavier = sources.map(source => Source { ..source, weight: source.weight * factor })

  // Scaling two weights alike keeps their balance. Saying so keeps the proof quick.
  prove if sources.size == 2 {
    every up: Int, down: Int {
      if sources[0].weight * up == sources[1].weight * down {
        heavier[0].weight * up == heavier[1].weight * down
      }
    }
  }

  heavier
}

// This rounds down, so that rounding never puts rock in a better class.
pub fn weighted_mean(sources: [Source]) -> Rqd {
  require not sources.is_empty()
  claim result == sources.sum(s => s.weight * s.run.rqd) / sources.sum(s => s.weight)
  claim any source in sources { source.run.rqd <= result }
  claim any source in sources { source.run.rqd >= result }

  spec lowest = (sources.min_by(source => source.run.rqd) else sources[0]).run.rqd
  spec highest = (sources.max_by(source => source.run.rqd) else sources[0]).run.rqd
  var total: i128 = 0, weight: i128 = 0
  for source in sources {
    invariant lowest * weight <= total <= highest * weight

    total += source.weight * source.run.rqd
    weight += source.weight
  }

  Int(total / weight)
}
