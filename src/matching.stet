// Decides which beds in one borehole are the same as which in the next.
import ./site { Formation }

// The elevation is that of the bed's middle.
pub data Bed { formation: Formation, elevation: Int }

// A range of positions in a log, including both ends.
pub data Beds { first: Size, last: Size }

// Both ranges begin and end with this formation. If one has other formations inside it, they're
// lenses that the other borehole didn't meet.
pub data Match { formation: Formation, left: Beds, right: Beds }

// A pair is worth more than any difference in elevation, which only settles ties.
const pair_score = 1_000_000_000

// Both logs, and the matches, run from the top down. Matches never cross.
pub fn match_beds(left: [Bed], right: [Bed]) -> List<Match> {
  pairs = best_pairs(left, right)
  var matches = List<Match>(), left_from = 0, right_from = 0
  for at, (i, _) in pairs {
    (left_to, right_to) = pairs.get(at + 1) else (left.size, right.size)
    formation = left[i].formation
    found = Match {
      formation,
      left: outermost(left, formation, left_from, left_to),
      right: outermost(right, formation, right_from, right_to),
    }

    left_from = found.left.last + 1
    right_from = found.right.last + 1
    matches.push(found)
  }

  matches
}

// The first and last beds of a formation, among those at from..to.
fn outermost(beds: [Bed], formation: Formation, from: Size, to: Size) -> Beds {
  first = beds[from..to].find_where(bed => bed.formation == formation) else panic("one is paired")
  last = beds[from..to].find_last_where(bed => bed.formation == formation) else first
  Beds { first: from + first, last: from + last }
}

// A longest common subsequence of the two logs. Where there's a choice, it's the flattest.
fn best_pairs(left: [Bed], right: [Bed]) -> List<(Int, Int)> {
  // best[i][j] is the highest score for left[i..] and right[j..].
  var best = List.filled(left.size + 1, List.filled(right.size + 1, 0))
  for i in reverse 0..left.size {
    for j in reverse 0..right.size {
      best[i][j] = max(best[i + 1][j], best[i][j + 1])
      if left[i].formation == right[j].formation {
        score = pair_score - (left[i].elevation - right[j].elevation).abs()
        best[i][j] = max(best[i][j], best[i + 1][j + 1] + score)
      }
    }
  }

  var pairs = List<(Int, Int)>(), i = 0, j = 0
  while best[i][j] > 0 {
    if best[i][j] == best[i + 1][j] {
      i += 1
    } else if best[i][j] == best[i][j + 1] {
      j += 1
    } else {
      pairs.push((i, j))
      i += 1
      j += 1
    }
  }

  pairs
}
