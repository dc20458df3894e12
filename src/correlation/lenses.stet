// Routes each lens from the hole that met it to the one that didn't.
part of correlation

// One or more beds in a row that only one hole met, inside a host formation that both did.
data Lens { span: Span, contacts: List<Int> }

type Hole = left | right

// A matched formation as one of the holes met it, with its lenses from the top down.
data Host { hole: Hole, span: Span, lenses: List<Lens> }

fn Host.new(hole: Hole, log: Column, at: Positions, formation: Formation) -> Host {
  lenses = log.filled[at.first..at.last]
    .chunks_by(interval => interval.formation == formation)
    .filter(row => row[0].formation != formation)
    .map(row => Lens { span: span_over(row), contacts: edges_of(row) })
  Host { hole, span: span_of(log, at), lenses }
}

fn Correlation.lens_contacts(self, matches: [Match]) -> List<Tie> {
  matches.flat_map(pair => {
    left = Host(:left, @left, pair.left, pair.formation)
    right = Host(:right, @right, pair.right, pair.formation)
    @route_lenses(near: left, far: right) + @route_lenses(near: right, far: left)
  })
}

// Each lens runs as it would alone, but stays between the far hole's lenses that pass over it and
// those that pass under it.
fn Correlation.route_lenses(self, near: Host, far: Host) -> List<Tie> {
  var ties = List<Tie>()
  for lens in near.lenses {
    first_under = far.lenses.partition_point(other => not @passes_over(near.hole, lens, other))
    over = far.lenses.get(first_under - 1)?.span
    under = far.lenses.get(first_under)?.span
    for (here, there) in carry_lens(lens, far.span, depth => @follow_from(near.hole, depth)) {
      ties.push(tie_from(near.hole, here, kept_between(there, over, under)))
    }
  }

  ties
}

// Whether a lens in this hole passes over one in the other. It does if its middle is higher in the
// bedding, or on a tie if it's the left one. Both holes' lenses are compared at the right hole, so
// that rounding can't make each pass over the other.
fn Correlation.passes_over(self, hole: Hole, lens: Lens, other: Lens) -> Bool {
  match hole {
    :left => @from_left(lens.span.middle()) <= other.span.middle()
    :right => lens.span.middle() < @from_left(other.span.middle())
  }
}

// The nearest depth that is below the lens `over` and above the lens `under`.
fn kept_between(depth: Int, over: Span?, under: Span?) -> Int {
  if over is some(upper) and depth < upper.bottom { return upper.bottom }
  if under is some(lower) and depth > lower.top { return lower.top }
  depth
}

// Pairs each contact of a lens with its depth at the other hole. If that hole logged the host where
// the lens would be, the lens thins to nothing there. Otherwise it passes above or below the log.
fn carry_lens(lens: Lens, host: Span, follow: fn(Int) -> Int) -> List<(Int, Int)> {
  tip = follow(lens.span.middle())
  lens.contacts.map(depth => {
    there = if tip < host.top {
      min(follow(depth), host.top)
    } else if tip >= host.bottom {
      max(follow(depth), host.bottom)
    } else {
      tip
    }

    (depth, there)
  })
}

fn Correlation.follow_from(self, hole: Hole, depth: Int) -> Int {
  match hole {
    :left => @from_left(depth)
    :right => @from_right(depth)
  }
}

fn tie_from(hole: Hole, here: Int, there: Int) -> Tie {
  match hole {
    :left => Tie { left: here, right: there }
    :right => Tie { left: there, right: here }
  }
}
