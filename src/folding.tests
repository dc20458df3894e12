import random
import ./rock_class { RockClass, Rqd }
import ./schedule { Rating }
import ./site { FaultId, Formation, Metres }

// Reads stretches such as "20 good, 1.5 poor r30 m0 f2", which follow on from chainage 0. Each has
// its length and its rating, then any lowest RQD (r), formations (m) and faults (f).
fn laid_out(text: Str) -> List<Stretch> {
  var from = 0
  text.split(',').map(item => {
    words = item.words().list()
    length = Metres.read(words[0]) else panic("it's a length")
    rating: Rating = match words[1] {
      "unknown" => :unknown
      "air" => :open_air
      else => :rock(RockClass.from_name(words[1]) else panic("it's a class"))
    }

    from += length.units
    Stretch {
      from: from - length.units,
      to: from,
      rating,
      lowest_rqd: marked(words, "r").min().map(rqd => Rqd(rqd)),
      formations: marked(words, "m").map(at => Formation(at)),
      faults: marked(words, "f").map(at => FaultId(at)),
    }
  })
}

fn marked(words: [Str], mark: Str) -> List<Int> {
  words.filter_map(word => word.strip_prefix(mark)?.to_int())
}

fn expect_folded(before: Str, after: Str) { expect folded(laid_out(before), 10) == laid_out(after) }

test "a stretch is short only if it's less than the value" {
  expect_folded("20 poor, 10 good", "20 poor, 10 good")
  expect_folded("20 poor, 9.999 good", "29.999 poor")
}

test "it goes into the longer neighbor, or on a tie the one at the lower chainage" {
  expect_folded("20 poor, 2 good, 20.001 fair", "20 poor, 22.001 fair")
  expect_folded("20 poor, 2 good, 20 fair", "22 poor, 20 fair")
  expect_folded("2 good, 20 fair", "22 fair")
}

test "the shortest goes first, or on a tie the one at the lower chainage" {
  // The first to go makes its neighbor the longer one for the second.
  expect_folded("20 poor, 5 good m0, 4 good m1, 20 fair", "20 poor, 29 fair m0 m1")
  expect_folded("20 poor, 4 good m0, 5 good m1, 20 fair", "29 poor m0 m1, 20 fair")
  expect_folded("20 poor, 4 good m0, 4 good m1, 20 fair", "28 poor m0 m1, 20 fair")
}

test "a row that has grown is folded only if it's still short" {
  expect_folded("4 good, 5 fair, 20 poor", "29 poor")
  expect_folded("4 good, 6 fair, 20 poor", "10 fair, 20 poor")
}

test "the row has the least RQD, and the formations and faults of both in the file's order" {
  expect_folded("20 fair r70 m1 m2 f1, 2 fair r55 m0 m2 f0 f3", "22 fair r55 m0 m1 m2 f0 f1 f3")
  expect_folded("20 unknown, 2 good r80", "22 unknown r80")
}

test "a row that has grown joins those that are now alike, on both sides" {
  expect_folded("20 fair r60 f0, 30 fair r70, 2 good r80 f0, 15 fair r51 f0", "67 fair r51 f0")
  expect_folded("30 fair, 2 good f0, 15 fair", "32 fair f0, 15 fair")
}

test "open air is never folded, and isn't a neighbor" {
  expect_folded("20 good, 1 air, 20 good", "20 good, 1 air, 20 good")
  expect_folded("50 air, 2 good, 11 fair", "50 air, 13 fair")
  expect_folded("50 air, 2 good, 50 air, 3 good, 4 fair", "50 air, 2 good, 50 air, 7 fair")
  expect_folded("2 good", "2 good")
}

test "poor or unknown ground between better rock stays as it is" {
  rows = "50 good r80, 2 {each("very_poor r5 f0", "fair r74", "unknown")}, 40 good r80"
  expect_folded(rows, rows)
  expect_folded("2 unknown, 50 very_poor", "2 unknown, 50 very_poor")
}

test "it goes into the shorter neighbor if the longer one is better" {
  expect_folded("50 good, 2 poor f0, 20 poor", "50 good, 22 poor f0")
  expect_folded("20 unknown, 2 poor, 50 good", "22 unknown, 50 good")
}

test "the others are still folded, even into a row that had to stay" {
  expect_folded("50 good, 1 poor, 50 good, 1 good f0", "50 good, 1 poor, 51 good f0")
  expect_folded("3 unknown, 1 fair, 50 good", "4 unknown, 50 good")
}

test "a row that had to stay is folded once it has a neighbor that is no better" {
  expect_folded("50 good, 1 fair, 3 good, 20 poor", "50 good, 24 poor")
}

test "nothing is folded into better rock, even if a later fold would put that right" {
  expect_folded("50 very_poor, 4 good, 1 poor, 3 good, 40 fair", "55 very_poor, 43 fair")
}

test "a neighbor counts only if at least half of the two had its class" {
  expect_folded("3 unknown, 3 fair, 50 good", "6 unknown, 50 good")
  expect_folded("2.999 unknown, 3 fair, 50 good", "2.999 unknown, 3 fair, 50 good")
  expect_folded("1 unknown, 3 fair, 50 good", "1 unknown, 3 fair, 50 good")
}

test "ground that was marked down doesn't count, but the short row's own does if it has the class" {
  expect_folded("5 good, 6 poor, 7 good, 1 air", "11 poor, 7 good, 1 air")
  expect_folded("4 good, 4 poor, 5 poor f0", "13 poor f0")
}

test "a row that had to stay is folded once its neighbor has enough ground of its class" {
  expect_folded("4 good, 2 poor, 2 good f0, 3 poor f1, 6 poor f0", "17 poor f0 f1")
}

// The rest compares `folded` with a slow, plain model of README.md's steps. There a row is the
// stretches that it's made of, and its cells are worked out from them each time.
data ModelRow { rating: Rating, parts: List<Stretch> }

fn ModelRow.printed(self) -> Stretch {
  Stretch {
    from: @parts[0].from,
    to: @parts[@parts.size - 1].to,
    rating: @rating,
    lowest_rqd: @parts.filter_map(part => part.lowest_rqd).min(),
    formations: [0, 1]
      .map(at => Formation(at))
      .filter(formation => @parts.any(part => part.formations.has(formation))),
    faults: [0, 1]
      .map(at => FaultId(at))
      .filter(fault => @parts.any(part => part.faults.has(fault))),
  }
}

fn ModelRow.length(self) -> Int { @parts.sum(part => part.to - part.from) }

fn grade(rating: Rating) -> Int {
  if rating is :rock(class) { class.highest } else { 0 }
}

fn with_alike_joined(rows: [ModelRow]) -> List<ModelRow> {
  rows
    .chunks_by(row => "{row.rating} {row.printed().formations} {row.printed().faults}")
    .map(alike => ModelRow { rating: alike[0].rating, parts: alike.flat_map(row => row.parts) })
}

// The neighbor is no better, and at least half of the two had its class before any folding.
fn ModelRow.counts_for(self, short: ModelRow) -> Bool {
  had_class = (@parts + short.parts).filter(part => part.rating == @rating)
  grade(@rating) <= grade(short.rating)
    and 2 * had_class.sum(part => part.to - part.from) >= @length() + short.length()
}

fn model(stretches: [Stretch], metres: Int) -> List<ModelRow> {
  var rows = stretches.map(stretch => ModelRow { rating: stretch.rating, parts: [stretch] })
  loop {
    var moves = List<(Int, Int)>()
    for at, row in rows {
      for to in [at - 1, at + 1] {
        other = rows.get(to) else continue
        if row.length() >= metres * 1000 or [row.rating, other.rating].has(:open_air) { continue }
        if other.counts_for(row) { moves.push((at, to)) }
      }
    }

    (short, into) =
      moves.min_by(((at, to)) => (rows[at].length(), at, -rows[to].length(), to)) else return rows
    rows[into].parts = (rows[into].parts + rows[short].parts).sorted_by(part => part.from)
    _ = rows.remove(short)
    rows = with_alike_joined(rows)
  }
}

// Up to 12 stretches of a few kinds and lengths, so that ties and rows that are alike are common.
fn made_up(seed: u64) -> List<Stretch> {
  var rng = random.new(seed)
  items = List.filled_by(rng.between(1, 12), _ => {
    length = ["0.5", "1", "1", "2", "3", "4", "9"][rng.below(7)]
    if rng.chance(0.1) { return "{length} air" }
    rating = ["unknown", "poor", "fair", "fair", "good"][rng.below(5)]
    marks = ["r{rng.below(101)}", "m0", "m1", "f0", "f1"].filter(_ => rng.chance(0.3))
    "{length} {rating} {marks.join(" ")}"
  })

  slices = laid_out(items.join(",")).map(part => ModelRow { rating: part.rating, parts: [part] })
  with_alike_joined(slices).map(row => row.printed())
}

test "made-up schedules are folded as the model folds them" {
  var marked_down = 0, left_short = 0
  for seed in 0..10_000 {
    stretches = made_up(u64(seed))
    metres = 1 + seed % 10
    rows = model(stretches, metres)
    expect (seed, folded(stretches, metres)) == (seed, rows.map(row => row.printed()))
    marked_down += rows.count(row => row.parts.any(part => part.rating != row.rating))
    left_short += rows.count(row => row.rating is not :open_air and row.length() < metres * 1000)
  }

  expect marked_down > 1000 and left_short > 1000
}
