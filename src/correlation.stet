// Finds the formation at a point between two boreholes, within one fault block.
//
// Contacts that both holes logged are joined by straight ties. Between two ties the bedding fans
// from one to the other, and beyond the outermost it runs parallel to that one. With no ties it's
// level. Where both holes begin in the block and logged just one rock, the surface is the only tie.
import ./column { Column, are_one_rock, edges_of, span_over }
import ./matching { Bed, Match, Positions }
import ./site { Formation, Point, Span }

// A line along the bedding, by the depth at which it reaches each hole. That may be above the
// collar or below the end of the log.
pub data Tie { left: Int, right: Int }

// A point's formation, and the line along the bedding that passes through the point.
pub data Placement { formation: Formation, bedding: Tie }

const surface = Tie { left: 0, right: 0 }

// The ties run from the top down. They may meet at a hole, where a bed pinches out, but never
// cross.
pub type Correlation { pub readonly left: Column, pub readonly right: Column, ties: List<Tie> }
  claim @left.chainage < @right.chainage

// A bed is one of a column's filled intervals, so a match's positions are in that list too.
fn beds_of(log: Column) -> List<Bed> {
  log.filled.map(interval => Bed {
    formation: interval.formation,
    top: log.collar - interval.span.top,
    bottom: log.collar - interval.span.bottom,
  })
}

// The top of the first bed and the bottom of the last are just where the column ends, at the
// ground, a fault or the end of the hole. Every other boundary is a contact.
fn has_contact_above(at: Positions) -> Bool { at.first > 0 }
fn has_contact_below(log: Column, at: Positions) -> Bool { at.last < log.filled.size - 1 }

fn span_of(log: Column, at: Positions) -> Span { span_over(log.filled[at.first..at.last + 1]) }

// One or more beds in a row that only one hole met, inside a host formation that both did.
data Lens { span: Span, contacts: List<Int> }

fn lenses_in(log: Column, at: Positions, host: Formation) -> List<Lens> {
  log.filled[at.first..at.last]
    .chunks_by(bed => bed.formation == host)
    .filter(row => row[0].formation != host)
    .map(row => Lens { span: span_over(row), contacts: edges_of(row) })
}

pub fn Correlation.new(take left: Column, take right: Column) -> Correlation {
  require left.chainage < right.chainage
  claim result.left == old left and result.right == old right
  claim if are_one_rock(result.left, result.right) { result.follows_surface() }

  if are_one_rock(left, right) { return Correlation { left, right, ties: [surface] } }

  matches = matching.match_beds(beds_of(left), beds_of(right))
  var correlation = Correlation { left, right, ties: [] }
  correlation.add_ties(correlation.shared_contacts(matches))
  correlation.add_ties(correlation.contacts_past_an_end(matches))
  correlation.add_ties(correlation.lens_contacts(matches))
  correlation
}

pub spec fn Correlation.follows_surface(self) -> Bool { @ties.size == 1 and @ties[0] == surface }

fn Correlation.add_ties(edit self, take more: List<Tie>) {
  @ties.append(more)
  @ties.sort_by(tie => (tie.left, tie.right))
}

fn Correlation.top_of(self, pair: Match) -> Tie {
  Tie { left: span_of(@left, pair.left).top, right: span_of(@right, pair.right).top }
}

fn Correlation.bottom_of(self, pair: Match) -> Tie {
  Tie { left: span_of(@left, pair.left).bottom, right: span_of(@right, pair.right).bottom }
}

fn Correlation.shared_contacts(self, matches: [Match]) -> List<Tie> {
  var ties = List<Tie>()
  for pair in matches {
    if has_contact_above(pair.left) and has_contact_above(pair.right) { ties.push(@top_of(pair)) }

    if has_contact_below(@left, pair.left) and has_contact_below(@right, pair.right) {
      ties.push(@bottom_of(pair))
    }
  }

  ties
}

// Where one hole logged a contact and the other column ended first, the contact follows the
// bedding. It's made steeper only if it would cut through what the other hole logged.
fn Correlation.contacts_past_an_end(self, matches: [Match]) -> List<Tie> {
  var ties = List<Tie>()
  for pair in matches {
    top = @top_of(pair)
    match (has_contact_above(pair.left), has_contact_above(pair.right)) {
      (true, false) => ties.push(Tie { ..top, right: min(top.right, @from_left(top.left)) })
      (false, true) => ties.push(Tie { ..top, left: min(top.left, @from_right(top.right)) })
      else => {}
    }

    base = @bottom_of(pair)
    match (has_contact_below(@left, pair.left), has_contact_below(@right, pair.right)) {
      (true, false) => ties.push(Tie { ..base, right: max(base.right, @from_left(base.left)) })
      (false, true) => ties.push(Tie { ..base, left: max(base.left, @from_right(base.right)) })
      else => {}
    }
  }

  ties
}

// Each lens runs as it would alone, but ends beside any of the other hole's that is in its way.
fn Correlation.lens_contacts(self, matches: [Match]) -> List<Tie> {
  var ties = List<Tie>()
  for pair in matches {
    in_left = lenses_in(@left, pair.left, pair.formation)
    in_right = lenses_in(@right, pair.right, pair.formation)
    for lens in in_left {
      above = in_right.partition_point(other => not @passes_over(lens, other))
      ends = carry_lens(lens, span_of(@right, pair.right), depth => @from_left(depth))
      for (left, right) in ends {
        ties.push(Tie { left, right: clear_of(in_right, above, right) })
      }
    }

    for lens in in_right {
      above = in_left.partition_point(other => @passes_over(other, lens))
      ends = carry_lens(lens, span_of(@left, pair.left), depth => @from_right(depth))
      for (right, left) in ends {
        ties.push(Tie { left: clear_of(in_left, above, left), right })
      }
    }
  }

  ties
}

// The lens whose middle is higher in the bedding passes over the other, or on a tie the left one.
fn Correlation.passes_over(self, left: Lens, right: Lens) -> Bool {
  @from_left(left.span.middle()) <= right.span.middle()
}

// The nearest depth in a hole that has the first `above` of its lenses over it, and the rest under.
fn clear_of(lenses: [Lens], above: Size, depth: Int) -> Int {
  if lenses.get(above - 1) is some(upper) and depth < upper.span.bottom { return upper.span.bottom }
  if lenses.get(above) is some(lower) and depth > lower.span.top { return lower.span.top }
  depth
}

// Pairs each contact of a lens with its depth at the other hole. If that hole logged the host where
// the lens would be, the lens thins to nothing there. Otherwise it passes above or below the log.
fn carry_lens(lens: Lens, host: Span, follow: fn(Int) -> Int) -> List<(Int, Int)> {
  tip = follow(lens.span.middle())
  lens.contacts.map(depth => {
    there = if tip < host.top {
      min(follow(depth), host.top)
    } else if tip >= host.bottom {
      max(follow(depth), host.bottom)
    } else {
      tip
    }

    (depth, there)
  })
}

// These follow the bedding from a depth in one hole to the other hole.
fn Correlation.from_left(self, depth: Int) -> Int {
  @bedding_at(@left.chainage, @left.collar - depth).tie.right
}

fn Correlation.from_right(self, depth: Int) -> Int {
  @bedding_at(@right.chainage, @right.collar - depth).tie.left
}

// The lines along the bedding through the top and the bottom of each interval that was logged.
pub fn Correlation.logged_edges(self) -> List<Tie> {
  edges_of(@left.logged).map(depth => Tie { left: depth, right: @from_left(depth) })
    + edges_of(@right.logged).map(depth => Tie { left: @from_right(depth), right: depth })
}

// A line along the bedding, and whether its bed thins to nothing at either hole.
pub data Bedding { tie: Tie, pinched_left: Bool = false, pinched_right: Bool = false }

pub fn Correlation.bedding_at(self, chainage: Int, elevation: Int) -> Bedding {
  require @left.chainage <= chainage <= @right.chainage
  spec on_left = @left.collar - result.tie.left
  spec on_right = @right.collar - result.tie.right
  spec from_left = chainage - @left.chainage
  spec from_right = @right.chainage - chainage
  spec miss = (on_left - elevation) * from_right + (on_right - elevation) * from_left

  // The line passes within a millimetre of the point, and through it if that's at a hole.
  claim miss.abs() < from_left + from_right
  claim if chainage == @left.chainage { on_left == elevation and not result.pinched_left }
  claim if chainage == @right.chainage { on_right == elevation and not result.pinched_right }
  claim not (result.pinched_left and result.pinched_right)
  claim if @follows_surface() {
    result.tie.left == result.tie.right
      and miss >= 0
      and not (result.pinched_left or result.pinched_right)
  }

  if @ties.is_empty() {
    return Bedding { tie: Tie { left: @left.collar - elevation, right: @right.collar - elevation } }
  }

  // Depths at this chainage are kept multiplied by the width, so that they're exact.
  width = @right.chainage - @left.chainage
  along = chainage - @left.chainage
  depth = blend(@left.collar, @right.collar, along, width) - elevation * width
  above = @ties.partition_point(tie => blend(tie.left, tie.right, along, width) <= depth)
  upper = @ties[max(above - 1, 0)]
  upper_depth = blend(upper.left, upper.right, along, width)
  if above == 0 or above == @ties.size {
    shift = (depth - upper_depth).floor_div(width)
    return Bedding { tie: Tie { left: upper.left + shift, right: upper.right + shift } }
  }

  lower = @ties[above]
  part = depth - upper_depth
  thickness = blend(lower.left, lower.right, along, width) - upper_depth
  proof shares_add_up(
    lower.left - upper.left,
    lower.right - upper.right,
    from_right,
    from_left,
    part,
    thickness,
  )
  Bedding {
    tie: Tie {
      left: upper.left + share(lower.left - upper.left, part, thickness),
      right: upper.right + share(lower.right - upper.right, part, thickness),
    },
    pinched_left: lower.left == upper.left,
    pinched_right: lower.right == upper.right,
  }
}

// The value that is `along` of the way from `left` to `right`, multiplied by `width`.
pub fn blend(left: Int, right: Int, along: Int, width: Int) -> Int {
  left * (width - along) + right * along
}

fn share(length: Int, part: Int, whole: Int) -> Int { Int(i128(length) * part / whole) }

// Each share is rounded by less than a millimetre, and so is any blend of the two.
proof fn shares_add_up(
  left: Int,
  right: Int,
  left_weight: Int,
  right_weight: Int,
  part: Int,
  whole: Int,
) {
  require left_weight >= 0, right_weight >= 0, whole > 0
  require whole == left * left_weight + right * right_weight

  spec error = left * part / whole * left_weight + right * part / whole * right_weight - part
  claim error.abs() < left_weight + right_weight

  spec left_rest = left * part - left * part / whole * whole
  spec right_rest = right * part - right * part / whole * whole
  prove error * whole == -(left_rest * left_weight + right_rest * right_weight)
  prove (left_rest * left_weight).abs() <= (whole - 1) * left_weight
  prove (right_rest * right_weight).abs() <= (whole - 1) * right_weight
}

// The bedding is followed to the nearer hole that it reaches, and this formation is logged there.
// It doesn't reach a hole at which its bed pinches out.
pub spec fn Correlation.leads_to(
  self,
  bedding: Bedding,
  point: Point,
  formation: Formation,
) -> Bool {
  reaches_left = @left.reaches(bedding.tie.left) and not bedding.pinched_left
  reaches_right = @right.reaches(bedding.tie.right) and not bedding.pinched_right
  is_past_halfway = 2 * point.chainage > @left.chainage + @right.chainage
  if reaches_right and (is_past_halfway or not reaches_left) {
    @right.has(bedding.tie.right, formation)
  } else {
    reaches_left and @left.has(bedding.tie.left, formation)
  }
}

pub fn Correlation.place(self, point: Point) -> Placement? {
  require @left.chainage <= point.chainage <= @right.chainage
  spec bedding = @bedding_at(point.chainage, point.elevation)
  claim if result is some(found) { found.bedding == bedding.tie }
  claim every formation: Formation {
    (result?.formation == formation) == @leads_to(bedding, point, formation)
  }

  Bedding { tie, pinched_left, pinched_right } = @bedding_at(point.chainage, point.elevation)
  reaches_left = not pinched_left and @left.reaches(tie.left)
  reaches_right = not pinched_right and @right.reaches(tie.right)
  left_is_nearer = point.chainage - @left.chainage <= @right.chainage - point.chainage
  formation = if reaches_left and (left_is_nearer or not reaches_right) {
    @left.formation_at(tie.left)
  } else if reaches_right {
    @right.formation_at(tie.right)
  } else {
    none
  }

  Placement { formation: try formation, bedding: tie }
}
