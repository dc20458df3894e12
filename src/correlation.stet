// Finds the formation at a point between two boreholes, within one fault block.
//
// The contacts in the two holes are tied together, which sets the bedding. That's followed from the
// point to a hole, whose log gives the formation. Where both holes begin in the block and logged
// just one rock, the surface is the only tie.
part correlation/bedding, correlation/lenses, correlation/ties, proofs/correlation

import ./column { Column, are_one_rock, edges_of, span_over }
import ./matching { Bed, Match, Positions }
import ./site { Formation, Point, Span }

// A line along the bedding, by the depth at which it reaches each hole. That may be above the
// collar or below the end of the log.
pub data Tie { left: Int, right: Int }

// A point's formation, and the line along the bedding that passes through the point.
pub data Placement { formation: Formation, bedding: Tie }

const surface = Tie { left: 0, right: 0 }

// The ties run from the top down. They may meet at a hole, where a bed pinches out, but never
// cross.
pub type Correlation { pub readonly left: Column, pub readonly right: Column, ties: List<Tie> }
  claim @left.chainage < @right.chainage

pub fn Correlation.new(take left: Column, take right: Column) -> Correlation {
  require left.chainage < right.chainage
  claim result.left == old left and result.right == old right
  claim if are_one_rock(result.left, result.right) { result.follows_surface() }

  if are_one_rock(left, right) { return Correlation { left, right, ties: [surface] } }

  var correlation = Correlation { left, right, ties: [] }
  correlation.tie_contacts()
  correlation
}

pub spec fn Correlation.follows_surface(self) -> Bool { @ties.size == 1 and @ties[0] == surface }

// The bedding is followed to the nearer hole that it reaches, and this formation is logged there.
// It doesn't reach a hole at which its bed pinches out.
pub spec fn Correlation.leads_to(
  self,
  bedding: Bedding,
  point: Point,
  formation: Formation,
) -> Bool {
  reaches_left = @left.reaches(bedding.tie.left) and not bedding.pinched_left
  reaches_right = @right.reaches(bedding.tie.right) and not bedding.pinched_right
  is_past_halfway = 2 * point.chainage > @left.chainage + @right.chainage
  if reaches_right and (is_past_halfway or not reaches_left) {
    @right.has(bedding.tie.right, formation)
  } else {
    reaches_left and @left.has(bedding.tie.left, formation)
  }
}

pub fn Correlation.place(self, point: Point) -> Placement? {
  require @left.chainage <= point.chainage <= @right.chainage
  spec bedding = @bedding_at(point.chainage, point.elevation)
  claim if result is some(found) { found.bedding == bedding.tie }
  claim every formation: Formation {
    (result?.formation == formation) == @leads_to(bedding, point, formation)
  }

  Bedding { tie, pinched_left, pinched_right } = @bedding_at(point.chainage, point.elevation)
  reaches_left = not pinched_left and @left.reaches(tie.left)
  reaches_right = not pinched_right and @right.reaches(tie.right)
  left_is_nearer = point.chainage - @left.chainage <= @right.chainage - point.chainage
  formation = if reaches_left and (left_is_nearer or not reaches_right) {
    @left.formation_at(tie.left)
  } else if reaches_right {
    @right.formation_at(tie.right)
  } else {
    none
  }

  Placement { formation: try formation, bedding: tie }
}
