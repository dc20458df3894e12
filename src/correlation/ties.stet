// Joins the contacts in one hole to the other hole by straight ties.
part of correlation

// Each kind of tie follows the bedding that the kinds before it have set.
fn Correlation.tie_contacts(edit self) {
  matches = matching.match_beds(beds_of(@left), beds_of(@right))
  @add_ties(@shared_contacts(matches))
  @add_ties(@contacts_past_an_end(matches))
  @add_ties(@lens_contacts(matches))
}

fn Correlation.add_ties(edit self, take more: List<Tie>) {
  @ties.append(more)
  @ties.sort_by(tie => (tie.left, tie.right))
}

fn Correlation.top_of(self, pair: Match) -> Tie {
  Tie { left: span_of(@left, pair.left).top, right: span_of(@right, pair.right).top }
}

fn Correlation.bottom_of(self, pair: Match) -> Tie {
  Tie { left: span_of(@left, pair.left).bottom, right: span_of(@right, pair.right).bottom }
}

fn Correlation.shared_contacts(self, matches: [Match]) -> List<Tie> {
  var ties = List<Tie>()
  for pair in matches {
    if has_contact_above(pair.left) and has_contact_above(pair.right) { ties.push(@top_of(pair)) }

    if has_contact_below(@left, pair.left) and has_contact_below(@right, pair.right) {
      ties.push(@bottom_of(pair))
    }
  }

  ties
}

// Where one hole logged a contact and the other column ended first, the contact follows the
// bedding. It's made steeper only if it would cut through what the other hole logged.
fn Correlation.contacts_past_an_end(self, matches: [Match]) -> List<Tie> {
  var ties = List<Tie>()
  for pair in matches {
    top = @top_of(pair)
    match (has_contact_above(pair.left), has_contact_above(pair.right)) {
      (true, false) => ties.push(Tie { ..top, right: min(top.right, @from_left(top.left)) })
      (false, true) => ties.push(Tie { ..top, left: min(top.left, @from_right(top.right)) })
      else => {}
    }

    base = @bottom_of(pair)
    match (has_contact_below(@left, pair.left), has_contact_below(@right, pair.right)) {
      (true, false) => ties.push(Tie { ..base, right: max(base.right, @from_left(base.left)) })
      (false, true) => ties.push(Tie { ..base, left: max(base.left, @from_right(base.right)) })
      else => {}
    }
  }

  ties
}

// A bed is one of a column's filled intervals, so a match's positions are in that list too.
fn beds_of(log: Column) -> List<Bed> {
  log.filled.map(interval => Bed {
    formation: interval.formation,
    top: log.collar - interval.span.top,
    bottom: log.collar - interval.span.bottom,
  })
}

// The top of the first bed and the bottom of the last are just where the column ends, at the
// ground, a fault or the end of the hole. Every other boundary is a contact.
fn has_contact_above(at: Positions) -> Bool { at.first > 0 }
fn has_contact_below(log: Column, at: Positions) -> Bool { at.last < log.filled.size - 1 }

fn span_of(log: Column, at: Positions) -> Span { span_over(log.filled[at.first..at.last + 1]) }
