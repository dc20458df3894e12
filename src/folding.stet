// Folds the schedule's short stretches into their neighbors.
part folding/rows, proofs/folding

import ./schedule { Rating, Stretch, covers, is_no_better_than_its_ground, lower }
import ./section { Section }
import ./site { Chainage, Tunnel, metre }
import ./slicing

// A stretch is short if its length is less than this many metres.
pub type Shortest = Int where 1 <= it <= 1000

pub fn folded(stretches: [Stretch], shortest: Shortest) -> List<Stretch> {
  spec first = stretches[0].from
  spec last = stretches[stretches.size - 1].to
  proved require is_unbroken(stretches)
  claim covers(result, first, last)
  claim schedule.sum_of_totals(result) == last - first
  claim every row in result {
    loses_nothing(row, stretches) and is_fairly_rated(row, stretches)
  }

  // At least half of each row had its rating already, so a little poor ground marks little down.
  claim every row in result {
    2 * length_rated(stretches, row.rating, row.from, row.to) >= row.to - row.from
  }

  var rows = Rows(stretches)
  var queue = Heap.of(stretches.map(turn_of), goes_before)
  while queue.pop(goes_before) is some(turn) and turn.length < shortest * metre {
    invariant rows.unfolded == stretches

    // These are README.md's four steps.
    short = rows.with_turn(turn) else continue
    neighbor = rows.neighbor_for(short) else continue
    grown = rows.join(neighbor, short)
    whole = rows.join_alike(grown)

    // A row beside it may have had nowhere to go until now.
    for row in [whole] + rows.beside(whole) { queue.push(turn_of(row.stretch), goes_before) }
  }

  printed = rows.in_order(stretches[0].from)
  proof schedule.totals_add_up(printed, first, last)
  printed
}

// A row's place in the queue.
data Turn { length: Int, from: Chainage }

fn turn_of(stretch: Stretch) -> Turn { Turn { length: stretch.length(), from: stretch.from } }

// The shortest goes first, and then the one at the lower chainage.
fn goes_before(a: Turn, b: Turn) -> Bool { (a.length, a.from) < (b.length, b.from) }

// A row that has grown or been folded since it was queued has lost that turn.
fn Rows.with_turn(self, turn: Turn) -> Row? {
  row = try @starting_at(turn.from)
  if row.stretch.length() == turn.length { row } else { none }
}

// The longer of the neighbors that count, or on a tie the one at the lower chainage.
fn Rows.neighbor_for(self, short: Row) -> Row? {
  @beside(short)
    .filter(row => row.counts_for(short))
    .min_by(row => (-row.stretch.length(), row.stretch.from))
}

// Joins a row to those beside it that have the same class, formations and faults.
fn Rows.join_alike(edit self, row: Row) -> Row {
  proved require @has(row) and row.stretch.rating is not :open_air
  claim @unfolded == old @unfolded

  var whole = row
  if @ending_at(whole.stretch.from) is some(before) and before.stretch.is_like(whole.stretch) {
    whole = @join(whole, before)
  }

  if @starting_at(whole.stretch.to) is some(after) and after.stretch.is_like(whole.stretch) {
    whole = @join(whole, after)
  }

  whole
}

// A row's own length is how much of it had its class before any folding.
data Row { stretch: Stretch, own_length: Int }

// A neighbor counts only if it's no better, and at least half of the two had its class at first.
fn Row.counts_for(self, short: Row) -> Bool {
  short.stretch.rating is not :open_air
    and @stretch.rating is not :open_air
    and not is_better(@stretch.rating, short.stretch.rating)
    and 2 * @own_length_with(short) >= @stretch.length() + short.stretch.length()
}

// Any class is better than unknown ground.
table is_better(one: Rating, other: Rating) -> Bool {
  :rock(a) | :rock(b) => Int(a) > Int(b)
  :rock(_) | :unknown => true
  _        | _        => false
}

// A row has no ground that was poorer than its class, so a better row has none of this one's.
fn Row.own_length_with(self, other: Row) -> Int {
  @own_length + if other.stretch.rating == @stretch.rating { other.own_length } else { 0 }
}

// The row that this one becomes by taking in one beside it. It keeps its class.
fn Row.grown_by(self, other: Row) -> Row {
  kept = @stretch
  added = other.stretch
  Row {
    stretch: Stretch {
      from: min(kept.from, added.from),
      to: max(kept.to, added.to),
      rating: kept.rating,
      lowest_rqd: lower(kept.lowest_rqd, added.lowest_rqd),
      formations: union(kept.formations, added.formations, formation => Int(formation)),
      faults: union(kept.faults, added.faults, fault => Int(fault)),
    },
    own_length: @own_length_with(other),
  }
}

fn union<T: Equal + Copy>(a: [T], b: [T], position: fn(T) -> Int) -> List<T> {
  claim every item in a + b { result.has(item) }

  var both = (a + b).sorted_by(position)
  both.dedup()
  both
}

spec fn is_unbroken(stretches: [Stretch]) -> Bool {
  not stretches.is_empty()
    and covers(stretches, stretches[0].from, stretches[stretches.size - 1].to)
}

spec fn overlap(a: Stretch, b: Stretch) -> Bool { a.from < b.to and b.from < a.to }

// The row has the whole of each stretch that it overlaps, and lists its formations and faults. It's
// open air just if they are.
spec fn loses_nothing(row: Stretch, stretches: [Stretch]) -> Bool {
  every stretch in stretches {
    if overlap(row, stretch) {
      row.from <= stretch.from
        and stretch.to <= row.to
        and (row.rating is :open_air) == (stretch.rating is :open_air)
        and (every formation in stretch.formations { row.formations.has(formation) })
        and every fault in stretch.faults { row.faults.has(fault) }
    }
  }
}

// If the row has a class, each stretch that it overlaps has that class or a better one.
spec fn is_fairly_rated(row: Stretch, stretches: [Stretch]) -> Bool {
  every stretch in stretches {
    if overlap(row, stretch) and row.rating is :rock(class) {
      stretch.rating is :rock(own) and class.lowest <= own.lowest
    }
  }
}

// How much of the tunnel between two chainages has this rating.
spec fn length_rated(stretches: [Stretch], rating: Rating, from: Int, to: Int) -> Int {
  opaque
  stretches.sum(stretch => {
    if stretch.rating == rating { max(min(stretch.to, to) - max(stretch.from, from), 0) } else { 0 }
  })
}

// What is claimed of the schedule's stretches is still true once they're folded.
pub proof fn no_row_is_better_than_its_ground(
  section: Section,
  tunnel: Tunnel,
  shortest: Shortest,
) {
  claim if schedule.stretches_of(section, tunnel) returns stretches
      and folded(stretches, shortest) returns rows {
    every row in rows { is_no_better_than_its_ground(section, tunnel, row) }
  }

  if schedule.stretches_of(section, tunnel) returns stretches
      and folded(stretches, shortest) returns rows {
    fair_rows_are_safe(section, tunnel, stretches, rows)
  }
}
