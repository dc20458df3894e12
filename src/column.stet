// Cuts a borehole's log down to the part that is in one fault block.
part proofs/column

import ./site {
  Borehole, Chainage, Elevation, Formation, Interval, Span, intervals_descend, is_logged,
}

// It has no stretch if the hole isn't in the block. `logged` says which formation is at a depth.
// `filled` sets the bedding, and is the same but for having no gap inside a formation.
pub type Column {
  pub readonly chainage: Chainage,
  pub readonly collar: Elevation,
  pub readonly stretch: Span?,
  pub readonly logged: List<Interval>,
  pub readonly filled: List<Interval>,
}
  claim intervals_descend(@logged)

// Within its stretch the column has just what the hole logged, and outside it has nothing.
pub spec fn Column.is_part_of(self, hole: Borehole) -> Bool {
  @chainage == hole.chainage and @collar == hole.collar and every depth: Int, formation: Formation {
    @has(depth, formation) == (@reaches(depth) and is_logged(hole.intervals, depth, formation))
  }
}

pub spec fn Column.has(self, depth: Int, formation: Formation) -> Bool {
  is_logged(@logged, depth, formation)
}

pub fn Column.new(hole: Borehole, stretch: Span?) -> Column {
  claim result.stretch == stretch and result.is_part_of(hole)

  proof site.logs_are_in_order(hole)
  Column {
    chainage: hole.chainage,
    collar: hole.collar,
    stretch,
    logged: parts_within(stretch, hole.intervals),
    filled: parts_within(stretch, with_gaps_filled(hole.intervals)),
  }
}

fn parts_within(stretch: Span?, intervals: [Interval]) -> List<Interval> {
  intervals.filter_map(interval => {
    inside = try stretch
    if not interval.span.overlaps(inside) { return none }
    top = max(interval.span.top, inside.top)
    bottom = min(interval.span.bottom, inside.bottom)
    Interval { span: Span { top, bottom }, formation: interval.formation }
  })
}

// Fills each gap that has one formation above and below it. This needs the whole log, since a fault
// may cross the gap.
fn with_gaps_filled(intervals: [Interval]) -> List<Interval> {
  intervals
    .chunks_by(interval => interval.formation)
    .map(row => Interval { span: span_over(row), formation: row[0].formation })
}

pub fn span_over(row: [Interval]) -> Span {
  Span { top: row[0].span.top, bottom: row[row.size - 1].span.bottom }
}

pub fn edges_of(intervals: [Interval]) -> List<Int> {
  intervals.flat_map(interval => [Int(interval.span.top), Int(interval.span.bottom)])
}

pub fn Column.reaches(self, depth: Int) -> Bool {
  @stretch is some(span) and span.top <= depth < span.bottom
}

pub fn Column.formation_at(self, depth: Int) -> Formation? {
  claim every formation: Formation { (result == formation) == @has(depth, formation) }

  interval = try @logged.get(@logged.partition_point(above => above.span.bottom <= depth))
  if interval.span.top <= depth { interval.formation } else { none }
}

// Both holes begin in the block, and all that they logged in it is one formation.
pub fn are_one_rock(left: Column, right: Column) -> Bool {
  rock = (left.logged.first() else right.logged.first())?.formation
  left.reaches(0)
    and right.reaches(0)
    and left.logged.all(interval => interval.formation == rock)
    and right.logged.all(interval => interval.formation == rock)
}
