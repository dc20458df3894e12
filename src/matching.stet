// Decides which beds in one borehole are the same as which in the next.
import ./site { Formation }

// One formation in one hole, with any gaps inside it filled. The top and the bottom are elevations.
pub data Bed { formation: Formation, top: Int, bottom: Int }

// A range of positions in a list of beds, including both ends.
pub data Positions { first: Size, last: Size }

// Both ranges begin and end with this formation. If one has other formations inside it, they're
// lenses that the other borehole didn't meet.
pub data Match { formation: Formation, left: Positions, right: Positions }

// The positions of a bed in each log, which are of one formation.
data Pair { left: Size, right: Size }

// A match that has reached some pair may widen to a later one, or end so that the next can begin.
type Step = widen(Pair) | begin(Pair)

// `rise` adds up how far the matches' tops and bottoms are from level.
data Score { matches: Int = 0, rise: Int = 0 }

// best[i][j] is the score of what's still to come, once a match has reached beds i and j.
type Search { left: [Bed], right: [Bed], best: List<List<Score>> }

// Finds as many matches as there can be, and where there's a choice, the flattest. Both logs, and
// the matches, run from the top down. Matches never cross, and no bed of a match's formation is
// left unmatched between it and the next match, or the one before. No two matches in a row are of
// one formation, since that would join whatever each hole met between them.
pub fn match_beds(left: [Bed], right: [Bed]) -> List<Match> {
  search = Search(left, right)
  var matches = List<Match>()
  var first = search.best_start() else return matches
  var last = first
  loop {
    step = search.best_step(last)
    if step is some(:widen(pair)) {
      last = pair
      continue
    }

    matches.push(Match {
      formation: left[first.left].formation,
      left: Positions { first: first.left, last: last.left },
      right: Positions { first: first.right, last: last.right },
    })

    some(:begin(next)) = step else return matches
    first = next
    last = next
  }
}

fn Search.new(left: [Bed], right: [Bed]) -> Search {
  var search = Search {
    left,
    right,
    best: List.filled(left.size, List.filled(right.size, Score {})),
  }

  for i in reverse 0..left.size {
    for j in reverse 0..right.size {
      if left[i].formation != right[j].formation { continue }
      pair = Pair { left: i, right: j }
      search.best[i][j] = search.score_of(pair, search.best_step(pair))
    }
  }

  search
}

fn Search.best_start(self) -> Pair? {
  pairs_of(first_beds(@left, 0), first_beds(@right, 0)).max_by(pair => @score_from(pair).rank())
}

// Returns none if there's nothing left to match.
fn Search.best_step(self, at: Pair) -> Step? {
  formation = @left[at.left].formation
  in_left = first_beds(@left, at.left + 1, until: formation)
  in_right = first_beds(@right, at.right + 1, until: formation)
  var steps = pairs_of(in_left, in_right)
    .filter(pair => @left[pair.left].formation != formation)
    .map(pair => Step.begin(pair))
  if in_left.get(formation) is some(left) { steps.push(:widen(Pair { ..at, left })) }
  if in_right.get(formation) is some(right) { steps.push(:widen(Pair { ..at, right })) }
  steps.max_by(step => @score_of(at, step).rank())
}

// Where each formation first appears, from a position down to the next bed of `until`.
fn first_beds(beds: [Bed], from: Size, until: Formation? = none) -> Map<Formation, Size> {
  var found = Map<Formation, Size>()
  for at in from..beds.size {
    _ = found.get_or_insert(beds[at].formation, at)
    if beds[at].formation == until { break }
  }

  found
}

fn pairs_of(in_left: Map<Formation, Size>, in_right: Map<Formation, Size>) -> List<Pair> {
  in_left.filter_map((formation, left) => Pair { left, right: try in_right.get(formation) })
}

fn Score.rank(self) -> (Int, Int) { (@matches, -@rise) }

fn Search.score_of(self, at: Pair, step: Step?) -> Score {
  rest = match step {
    some(:widen(pair)) => return @best[pair.left][pair.right]
    some(:begin(pair)) => @score_from(pair)
    none => Score {}
  }

  Score { ..rest, rise: rest.rise + @rise_of_bottom(at) }
}

// The score of a match that begins at this pair, and of all that comes after it.
fn Search.score_from(self, pair: Pair) -> Score {
  rest = @best[pair.left][pair.right]
  Score { matches: rest.matches + 1, rise: rest.rise + @rise_of_top(pair) }
}

// The two ends of a log aren't contacts, so the other hole's contact may pass level beyond one.
fn Search.rise_of_top(self, pair: Pair) -> Int {
  rise = @right[pair.right].top - @left[pair.left].top
  lower_is_contact = if rise > 0 { pair.left > 0 } else { pair.right > 0 }
  if lower_is_contact { rise.abs() } else { 0 }
}

fn Search.rise_of_bottom(self, pair: Pair) -> Int {
  rise = @right[pair.right].bottom - @left[pair.left].bottom
  higher_is_contact = if rise > 0 {
    pair.right < @right.size - 1
  } else {
    pair.left < @left.size - 1
  }

  if higher_is_contact { rise.abs() } else { 0 }
}
