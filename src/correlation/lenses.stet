// Routes each lens from the hole that met it to the one that didn't.
part of correlation

// One or more beds in a row that only one hole met, inside a host formation that both did.
data Lens { span: Span, contacts: List<Int> }

fn lenses_in(log: Column, at: Positions, host: Formation) -> List<Lens> {
  log.filled[at.first..at.last]
    .chunks_by(bed => bed.formation == host)
    .filter(row => row[0].formation != host)
    .map(row => Lens { span: span_over(row), contacts: edges_of(row) })
}

// Each lens runs as it would alone, but ends beside any of the other hole's that is in its way.
fn Correlation.lens_contacts(self, matches: [Match]) -> List<Tie> {
  var ties = List<Tie>()
  for pair in matches {
    in_left = lenses_in(@left, pair.left, pair.formation)
    in_right = lenses_in(@right, pair.right, pair.formation)
    for lens in in_left {
      above = in_right.partition_point(other => not @passes_over(lens, other))
      ends = carry_lens(lens, span_of(@right, pair.right), depth => @from_left(depth))
      for (left, right) in ends {
        ties.push(Tie { left, right: clear_of(in_right, above, right) })
      }
    }

    for lens in in_right {
      above = in_left.partition_point(other => @passes_over(other, lens))
      ends = carry_lens(lens, span_of(@left, pair.left), depth => @from_right(depth))
      for (right, left) in ends {
        ties.push(Tie { left: clear_of(in_left, above, left), right })
      }
    }
  }

  ties
}

// The lens whose middle is higher in the bedding passes over the other, or on a tie the left one.
fn Correlation.passes_over(self, left: Lens, right: Lens) -> Bool {
  @from_left(left.span.middle()) <= right.span.middle()
}

// The nearest depth in a hole that has the first `above` of its lenses over it, and the rest under.
fn clear_of(lenses: [Lens], above: Size, depth: Int) -> Int {
  if lenses.get(above - 1) is some(upper) and depth < upper.span.bottom { return upper.span.bottom }
  if lenses.get(above) is some(lower) and depth > lower.span.top { return lower.span.top }
  depth
}

// Pairs each contact of a lens with its depth at the other hole. If that hole logged the host where
// the lens would be, the lens thins to nothing there. Otherwise it passes above or below the log.
fn carry_lens(lens: Lens, host: Span, follow: fn(Int) -> Int) -> List<(Int, Int)> {
  tip = follow(lens.span.middle())
  lens.contacts.map(depth => {
    there = if tip < host.top {
      min(follow(depth), host.top)
    } else if tip >= host.bottom {
      max(follow(depth), host.bottom)
    } else {
      tip
    }

    (depth, there)
  })
}
