// Each letter is a bed that's 10 thick, and a space leaves room for one.
fn log(letters: Str) -> List<Bed> {
  var beds = List<Bed>()
  for at, letter in letters.bytes {
    if letter != ' ' {
      beds.push(Bed { formation: Formation(Int(letter)), top: -10 * at, bottom: -10 * at - 10 })
    }
  }

  beds
}

fn matched(left: Str, right: Str) -> Text {
  match_beds(log(left), log(right))
    .map(m => "{m.left.first}-{m.left.last}={m.right.first}-{m.right.last}")
    .join(" ")
}

expect matched("abc", "abc") == "0-0=0-0 1-1=1-1 2-2=2-2"
expect matched("abc", "ac") == "0-0=0-0 2-2=1-1"
expect matched("ab", "cd") == ""
expect matched("ab", "") == ""

test "a lens is taken into the match around it" {
  expect matched("sadab", "sab") == "0-0=0-0 1-3=1-1 4-4=2-2"
  expect matched("a", "adada") == "0-0=0-4"
}

test "lenses in both logs are taken into one match, unless they have one name" {
  expect matched("aba", "aca") == "0-2=0-2"
  expect matched("abacada", "adaeafa") == "0-4=0-0 5-5=1-1 6-6=2-6"
}

test "of two matches that would cross, the flatter wins" {
  expect matched("da", " ad") == "1-1=0-0"
  expect matched(" ad", "da") == "0-0=1-1"
}

type Rock = a | b | c
type Thickness = Int where 1 <= it <= 9
type Level = Int where -20 <= it <= 20
type Layers = List<(Rock, Thickness)> where it.size <= 6

fn stacked(collar: Int, layers: Layers) -> List<Bed> {
  var beds = List<Bed>()
  for (rock, thickness) in layers {
    top = beds.last()?.bottom else collar
    beds.push(Bed { formation: Formation(Int(rock)), top, bottom: top - thickness })
  }

  beds
}

fn ranges_from(beds: [Bed], from: Int) -> List<Positions> {
  var ranges = List<Positions>()
  for first in from..beds.size {
    for last in first..beds.size {
      if beds[first].formation == beds[last].formation { ranges.push(Positions { first, last }) }
    }
  }

  ranges
}

// Every list of matches that don't cross, among the beds at left[i..] and right[j..].
fn all_matchings(left: [Bed], right: [Bed], i: Int = 0, j: Int = 0) -> List<List<Match>> {
  var found: List<List<Match>> = [List<Match>()]
  for a in ranges_from(left, i) {
    for b in ranges_from(right, j) {
      formation = left[a.first].formation
      if right[b.first].formation != formation { continue }
      for rest in all_matchings(left, right, a.last + 1, b.last + 1) {
        found.push([Match { formation, left: a, right: b }] + rest)
      }
    }
  }

  found
}

// Whether each range has every bed of its formation that is between the ranges on either side.
fn takes_in_lenses(beds: [Bed], ranges: [Positions]) -> Bool {
  every i, range in ranges {
    from = if i > 0 { ranges[i - 1].last + 1 } else { 0 }
    to = ranges.get(i + 1)?.first else beds.size
    every at in from..to {
      beds[at].formation != beds[range.first].formation or range.first <= at <= range.last
    }
  }
}

// How far this hole's contacts have to rise to get over the range in the other, or fall to get
// under it.
fn detour(beds: [Bed], range: Positions, others: [Bed], other: Positions) -> Int {
  up = if range.first > 0 { others[other.first].top - beds[range.first].top } else { 0 }
  down = if range.last + 1 < beds.size {
    beds[range.last].bottom - others[other.last].bottom
  } else {
    0
  }

  max(up, 0) + max(down, 0)
}

fn total_detour(left: [Bed], right: [Bed], matches: [Match]) -> Int {
  matches.sum(m => detour(left, m.left, right, m.right) + detour(right, m.right, left, m.left))
}

test "no other way to match two logs has more matches, or as many and flatter" (
  left_layers: Layers,
  right_layers: Layers,
  collar: Level,
) {
  left = stacked(0, left_layers)
  right = stacked(collar, right_layers)
  allowed = all_matchings(left, right).filter(matches => {
    takes_in_lenses(left, matches.map(m => m.left))
      and takes_in_lenses(right, matches.map(m => m.right))
      and every i in 1..matches.size { matches[i - 1].formation != matches[i].formation }
  })

  found = match_beds(left, right)
  expect allowed.has(found)
  for other in allowed {
    expect other.size <= found.size
    if other.size == found.size {
      expect total_detour(left, right, other) >= total_detour(left, right, found)
    }
  }
}
