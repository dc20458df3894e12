// Folds the schedule's short stretches into their neighbors.
part proofs/folding

import ./schedule { Rating, Stretch, covers, lower }
import ./section { Section }
import ./site { Chainage, Tunnel }
import ./slicing

const metre = 1000

// A stretch is short if its length is less than this many metres.
pub type Shortest = Int where 1 <= it <= 1000

spec fn is_unbroken(stretches: [Stretch]) -> Bool {
  not stretches.is_empty()
    and covers(stretches, stretches[0].from, stretches[stretches.size - 1].to)
}

spec fn overlap(a: Stretch, b: Stretch) -> Bool { a.from < b.to and b.from < a.to }

// The row has the whole of each stretch that it overlaps, and lists its formations and faults. It's
// open air just if they are.
spec fn loses_nothing(row: Stretch, stretches: [Stretch]) -> Bool {
  every stretch in stretches {
    if overlap(row, stretch) {
      row.from <= stretch.from
        and stretch.to <= row.to
        and (row.rating is :open_air) == (stretch.rating is :open_air)
        and (every formation in stretch.formations { row.formations.has(formation) })
        and every fault in stretch.faults { row.faults.has(fault) }
    }
  }
}

// If the row has a class, each stretch that it overlaps has that class or a better one.
spec fn is_fairly_rated(row: Stretch, stretches: [Stretch]) -> Bool {
  every stretch in stretches {
    if overlap(row, stretch) and row.rating is :rock(class) {
      stretch.rating is :rock(own) and class.lowest <= own.lowest
    }
  }
}

// How much of the tunnel between two chainages has this rating.
spec fn length_rated(stretches: [Stretch], rating: Rating, from: Int, to: Int) -> Int {
  opaque
  stretches.sum(stretch => {
    if stretch.rating == rating { max(min(stretch.to, to) - max(stretch.from, from), 0) } else { 0 }
  })
}

pub fn folded(stretches: [Stretch], shortest: Shortest) -> List<Stretch> {
  spec first = stretches[0].from
  spec last = stretches[stretches.size - 1].to
  proved require is_unbroken(stretches)
  claim covers(result, first, last)
  claim schedule.sum_of_totals(result) == last - first
  claim every row in result {
    loses_nothing(row, stretches) and is_fairly_rated(row, stretches)
  }

  // At least half of each row had its rating already, so a little poor ground marks little down.
  claim every row in result {
    2 * length_rated(stretches, row.rating, row.from, row.to) >= row.to - row.from
  }

  var rows = Rows(stretches)
  var queue = Heap.of(stretches.map(turn_of), (a, b) => a < b)
  while queue.pop((a, b) => a < b) is some((length, from)) and length < shortest * metre {
    invariant rows.unfolded == stretches

    // A row that has grown or been folded since it was queued has lost this turn.
    short = rows.starting_at(from) else continue
    if short.length() != length { continue }

    choices = rows.beside(short).filter(row => rows.can_fold(short, into: row))
    neighbor = choices.min_by(row => (-row.length(), row.from)) else continue
    var grown = rows.join(neighbor, short)
    if rows.ending_at(grown.from) is some(before) and before.is_like(grown) {
      grown = rows.join(grown, before)
    }

    if rows.starting_at(grown.to) is some(after) and after.is_like(grown) {
      grown = rows.join(grown, after)
    }

    // A row beside it may have had nowhere to go until now.
    for row in [grown] + rows.beside(grown) { queue.push(turn_of(row), (a, b) => a < b) }
  }

  printed = rows.in_order(stretches[0].from)
  prove every row in printed {
    is_half_or_more(rows.own_length_by_start.get(row.from), row, stretches)
  }

  proof schedule.totals_add_up(printed, first, last)
  printed
}

// The harm to prevent: ground that is poorer than its row says, or that nothing is known of.
pub proof fn no_row_is_better_than_its_ground(
  section: Section,
  tunnel: Tunnel,
  shortest: Shortest,
) {
  claim if schedule.stretches_of(section, tunnel) returns stretches
      and folded(stretches, shortest) returns rows {
    every row in rows {
      every slice in slicing.slices_of(tunnel) {
        every point in slice.points() {
          if row.from <= point.chainage < row.to
              and row.rating is :rock(class)
              and schedule.counts(section, point) {
            section.ground_at(point) is :known(_, some(found)) and found.rqd >= class.lowest
          }
        }
      }
    }
  }

  if schedule.stretches_of(section, tunnel) returns stretches
      and folded(stretches, shortest) returns rows {
    prove every row in rows {
      every slice in slicing.slices_of(tunnel) {
        every point in slice.points() {
          if row.from <= point.chainage < row.to
              and row.rating is :rock(class)
              and schedule.counts(section, point) {
            section.ground_at(point) is :known(_, some(found)) and found.rqd >= class.lowest
          }
        }
      }
    } by {
      stretches_rise(rows)
      if row.from <= point.chainage < row.to {
        prove overlap(row, stretches[position_at(stretches, point.chainage)])
      }
    }
  }
}

// Any class is better than unknown ground.
table is_better(one: Rating, other: Rating) -> Bool {
  :rock(a) | :rock(b) => Int(a) > Int(b)
  :rock(_) | :unknown => true
  _        | _        => false
}

// The shortest goes first, and then the one at the lower chainage.
fn turn_of(row: Stretch) -> (Int, Int) { (row.length(), row.from) }

// The rows so far. They're kept by their ends, since a list would have to shift at every fold.
// A row's own length is how much of it had its class before any folding.
type Rows {
  by_start: Map<Chainage, Stretch>,
  start_by_end: Map<Chainage, Chainage>,
  own_length_by_start: Map<Chainage, Int>,
  unfolded: ProofOnly<List<Stretch>>,
}
  claim is_unbroken(@unfolded)
  claim are_linked(@by_start, @start_by_end, @unfolded[0].from, @unfolded[@unfolded.size - 1].to)
  claim every _, row in @by_start {
    loses_nothing(row, @unfolded) and is_fairly_rated(row, @unfolded)
  }
  claim every from, row in @by_start {
    is_half_or_more(@own_length_by_start.get(from), row, @unfolded)
  }

// The length is at least half of the row, and that much of the row had its rating.
spec fn is_half_or_more(own_length: Int?, row: Stretch, stretches: [Stretch]) -> Bool {
  own_length is some(own)
    and row.to - row.from <= 2 * own
    and own <= length_rated(stretches, row.rating, row.from, row.to)
}

// The two maps agree, and each row leads to the next, from one chainage to the other.
spec fn are_linked(
  by_start: Map<Chainage, Stretch>,
  start_by_end: Map<Chainage, Chainage>,
  first: Chainage,
  last: Chainage,
) -> Bool {
  (first == last or by_start.has(first))
    and (every from, row in by_start {
      row.from == from
        and first <= from < row.to <= last
        and start_by_end.get(row.to) == from
        and (row.to == last or by_start.has(row.to))
    })
    and every to, from in start_by_end { by_start.get(from) is some(row) and row.to == to }
}

spec fn Rows.has(self, row: Stretch) -> Bool { @by_start.get(row.from) == row }

fn Rows.new(stretches: [Stretch]) -> Rows {
  spec first = stretches[0].from
  proved require is_unbroken(stretches)
  claim result.unfolded == stretches

  var by_start = Map<Chainage, Stretch>(), start_by_end = Map<Chainage, Chainage>()
  var own_length_by_start = Map<Chainage, Int>()
  for at, stretch in stretches {
    invariant are_linked(
      by_start,
      start_by_end,
      first,
      if at == 0 { first } else { stretches[at - 1].to },
    )
    invariant every _, row in by_start { stretches.has(row) }
    invariant every from, row in by_start { own_length_by_start.get(from) == row.length() }

    by_start[stretch.from] = stretch
    start_by_end[stretch.to] = stretch.from
    own_length_by_start[stretch.from] = stretch.length()
  }

  proof stretches_rise(stretches)
  proof each_stretch_has_its_rating(stretches)
  Rows { by_start, start_by_end, own_length_by_start, unfolded: proof_only(stretches) }
}

fn Rows.starting_at(self, chainage: Int) -> Stretch? { @by_start.get(chainage) }

fn Rows.ending_at(self, chainage: Int) -> Stretch? { @starting_at(try @start_by_end.get(chainage)) }

fn Rows.beside(self, row: Stretch) -> List<Stretch> {
  var found = List<Stretch>()
  if @ending_at(row.from) is some(before) { found.push(before) }
  if @starting_at(row.to) is some(after) { found.push(after) }
  found
}

// A neighbor counts only if it's no better, and at least half of the two had its class at first.
fn Rows.can_fold(self, short: Stretch, into: Stretch) -> Bool {
  short.rating is not :open_air
    and into.rating is not :open_air
    and not is_better(into.rating, short.rating)
    and 2 * @own_length_if_joined(into, short) >= into.length() + short.length()
}

// A row has no ground that was poorer than its class, so a better row has none of the keeper's.
fn Rows.own_length_if_joined(self, keeper: Stretch, other: Stretch) -> Int {
  @own_length(keeper) + if other.rating == keeper.rating { @own_length(other) } else { 0 }
}

fn Rows.own_length(self, row: Stretch) -> Int {
  @own_length_by_start.get(row.from) else panic("every row has one")
}

// Makes one row of two that meet, with the class of `keeper`, and returns it.
fn Rows.join(edit self, keeper: Stretch, other: Stretch) -> Stretch {
  proved require @has(keeper) and @has(other)
  proved require keeper.to == other.from or other.to == keeper.from
  proved require keeper.rating is not :open_air
  proved require keeper.rating == other.rating or @can_fold(other, into: keeper)
  claim @has(result) and result.rating == keeper.rating and @unfolded == old @unfolded

  row = Stretch {
    from: min(keeper.from, other.from),
    to: max(keeper.to, other.to),
    rating: keeper.rating,
    lowest_rqd: lower(keeper.lowest_rqd, other.lowest_rqd),
    formations: union(keeper.formations, other.formations, formation => Int(formation)),
    faults: union(keeper.faults, other.faults, fault => Int(fault)),
  }

  prove loses_nothing(keeper, @unfolded) and loses_nothing(other, @unfolded)
  prove loses_nothing(row, @unfolded)
  prove is_fairly_rated(keeper, @unfolded) and is_fairly_rated(other, @unfolded)
  prove is_fairly_rated(row, @unfolded)

  own_length = @own_length_if_joined(keeper, other)
  cut = max(keeper.from, other.from)
  proof lengths_rated_add_up(@unfolded, row.rating, row.from, cut, row.to)
  prove is_half_or_more(@own_length_by_start.get(keeper.from), keeper, @unfolded)
  prove is_half_or_more(@own_length_by_start.get(other.from), other, @unfolded)
  prove is_half_or_more(own_length, row, @unfolded)
  @by_start.swap_remove(cut)
  @start_by_end.swap_remove(cut)
  @own_length_by_start.swap_remove(cut)
  @by_start[row.from] = row
  @start_by_end[row.to] = row.from
  @own_length_by_start[row.from] = own_length
  row
}

fn Rows.in_order(self, first: Chainage) -> List<Stretch> {
  spec last = @unfolded[@unfolded.size - 1].to
  proved require first == @unfolded[0].from
  claim covers(result, first, last)
  claim every row in result { @has(row) }

  var rows = List<Stretch>(), from = first
  while @starting_at(from) is some(row) {
    invariant covers(rows, first, from) and (from == last or @by_start.has(from))
    invariant every done in rows { @has(done) }

    from = row.to
    rows.push(row)
  }

  rows
}

fn union<T: Equal + Copy>(a: [T], b: [T], position: fn(T) -> Int) -> List<T> {
  claim every item in a + b { result.has(item) }

  var both = (a + b).sorted_by(position)
  both.dedup()
  both
}
