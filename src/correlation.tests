import ./blocks
import ./samples
import ./site { Borehole, Interval }

// Each character is a metre of the log, and a dot wasn't logged.
fn column(chainage: Int, collar: Int, letters: Str) -> Column {
  var intervals = List<Interval>(), top = 0
  for bed in letters.bytes.chunks_by(letter => letter) {
    span = Span { top, bottom: top + bed.size * 1000 }
    if bed[0] != '.' {
      intervals.push(Interval { span, formation: Formation(Int(bed[0])) })
    }

    top = span.bottom
  }

  stretch = if top > 0 { Span { top: 0, bottom: top } } else { none }
  Column(Borehole { name: "A", chainage, collar, intervals }, stretch)
}

// The log that a hole would have at this many metres along, between holes that are 100 m apart.
fn Correlation.log_at(self, metres: Int, rows: Int) -> Text {
  var letters = ""
  for row in 0..rows {
    placed = @place(Point { chainage: metres * 1000, elevation: -row * 1000 - 500 })
    letters.push_char(if placed is some(found) { Char(u8(Int(found.formation))) } else { '.' })
  }

  letters
}

fn between(left: Str, right: Str, right_collar: Int = 0) -> Correlation {
  Correlation(column(0, 0, left), column(100_000, right_collar, right))
}

test "a contact runs straight from one hole to the other" {
  beds = between("aabbbbbb", "aaaaaabb")
  expect beds.log_at(25, 8) == "aaabbbbb"
  expect beds.log_at(75, 8) == "aaaaabbb"
}

test "a bed that only one hole met pinches out at the other" {
  expect between("aabbbbcc", "aaaacccc").log_at(50, 8) == "aaabbccc"
  expect between("aaaacccc", "aabbbbcc").log_at(50, 8) == "aaabbccc"
}

test "a contact below a short hole runs parallel to the one above it" {
  expect between("abbbbcccc", "aaabb").log_at(50, 9) == "aabbbbccc"
  expect between("aaabb", "abbbbcccc").log_at(50, 9) == "aabbbbccc"
}

test "a contact dips to pass under a hole that didn't reach it" {
  expect between("aabbbbbb", "aaaaaa").log_at(50, 8) == "aaaabbbb"
}

test "a bed that only one hole starts in ends at the other's collar, or above it" {
  expect between("aaaabbbb", "bbbbbbbb").log_at(50, 8) == "aabbbbbb"
  expect between("aabbbbbb", "bbbb", -4000).log_at(25, 8) == "aabbbbbb"
}

test "holes with nothing in common each reach halfway" {
  expect between("aaaa", "bbbb").log_at(49, 4) == "aaaa"
  expect between("aaaa", "bbbb").log_at(51, 4) == "bbbb"
}

test "the beds of a lone hole run level" {
  expect between("aabb", "", 7000).log_at(90, 5) == "aabb."
}

test "what a hole didn't log stays unknown near it" {
  expect between("aa..aa", "aaaaaa").log_at(10, 6) == "aa..aa"
}

test "in one rock a gap follows the surface, and isn't tied to the other hole's" {
  beds = between("aa..aaaaaa", "aaaaaa..aa", -4000)
  expect beds.log_at(25, 11) == ".aa..aaaaaa"
  expect beds.log_at(75, 13) == "...aaaaaa..aa"
}

test "on a hillside, the bedding stays level if the holes logged two rocks between them" {
  beds = between(each("bbbbbbbb", "aaaaaaab"), "aaaa", -2000)
  expect beds.place(Point { chainage: 50_000, elevation: -3000 })?.bedding
    == Tie { left: 3000, right: 1000 }
}

type Letter = a | b | c | gap
type Offset = Int where -9000 <= it <= 9000

fn spelled(letters: [Letter]) -> Text {
  letters.map(letter => if letter is :gap { "." } else { letter.name }).join("")
}

test "ties never cross, and each hole keeps its own log" (
  left: List<Letter>,
  right: List<Letter>,
  collar: Offset,
) {
  beds = between(spelled(left), spelled(right), collar)
  expect beds.ties.map(tie => tie.left).is_sorted() and beds.ties.map(tie => tie.right).is_sorted()
  expect beds.log_at(0, left.size) == spelled(left)
  expect between(spelled(right), spelled(left)).log_at(100, left.size) == spelled(left)
}

test "between two complete logs, no ground is unknown" (left: List<Letter>, right: List<Letter>) {
  logs = [left, right].map(letters => spelled(letters).replace(".", "d"))
  beds = between(logs[0], logs[1])
  for metres in [10, 50, 90] {
    rows = (left.size * (100 - metres) + right.size * metres) / 100
    expect not beds.log_at(metres, rows).contains(".")
  }
}

test "between two ties, the bedding is at the same share of the bed in both holes" {
  beds = between("abbbbc", "aaabbbbbbbbc")
  expect beds.place(Point { chainage: 50_000, elevation: -3500 })?.bedding
    == Tie { left: 2000, right: 5000 }
}

test "ties never cross in any block of a faulted site" (seed: u64) {
  logged = samples.broken(seed)
  for i in 1..logged.boreholes.size {
    left = logged.boreholes[i - 1]
    right = logged.boreholes[i]
    in_right = blocks.stretches(logged.faults, right)
    for block, stretch in blocks.stretches(logged.faults, left) {
      ties = Correlation(Column(left, stretch), Column(right, in_right.get(block))).ties
      expect ties.map(tie => tie.left).is_sorted() and ties.map(tie => tie.right).is_sorted()
    }
  }
}
