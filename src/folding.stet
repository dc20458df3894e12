// Folds the schedule's short stretches into their neighbors.
import ./schedule { Rating, Stretch, lower }
import ./site { Chainage }

const metre = 1000

// A stretch is short if its length is less than this many metres.
pub type Shortest = Int where 1 <= it <= 1000

// Which of the rows beside a short one it may be folded into.
type Neighbors = of_any_class | no_better

// A neighbor keeps its class, so folding could pass off poor or unknown ground as better rock. That
// is judged on the finished rows, since a later fold may put right what an earlier one did.
pub fn folded(stretches: [Stretch], shortest: Shortest) -> List<Stretch> {
  rows = folded_into(:of_any_class, stretches, shortest)
  if overrates(rows, stretches) { folded_into(:no_better, stretches, shortest) } else { rows }
}

fn overrates(rows: [Stretch], stretches: [Stretch]) -> Bool {
  stretches.any(stretch => {
    row = rows[rows.partition_point(row => row.to <= stretch.from)]
    is_better(row.rating, stretch.rating)
  })
}

// Any class is better than unknown ground.
table is_better(one: Rating, other: Rating) -> Bool {
  :rock(a) | :rock(b) => Int(a) > Int(b)
  :rock(_) | :unknown => true
  _        | _        => false
}

fn can_fold(short: Rating, into: Rating, neighbors: Neighbors) -> Bool {
  if short is :open_air or into is :open_air { return false }
  neighbors is :of_any_class or not is_better(into, short)
}

fn folded_into(neighbors: Neighbors, stretches: [Stretch], shortest: Shortest) -> List<Stretch> {
  var rows = Rows(stretches)
  var queue = Heap.of(stretches.map(turn_of), (a, b) => a < b)
  while queue.pop((a, b) => a < b) is some((length, from)) and length < shortest * metre {
    // A row that has grown or been folded since it was queued has lost this turn.
    short = rows.starting_at(from) else continue
    if short.length() != length { continue }

    choices = rows.beside(short).filter(row => can_fold(short.rating, row.rating, neighbors))
    neighbor = choices.min_by(row => (-row.length(), row.from)) else continue
    var grown = rows.join(neighbor, short)
    for next in rows.beside(grown) {
      if next.is_like(grown) { grown = rows.join(grown, next) }
    }

    // A row beside it may have had nowhere to go until now.
    for row in [grown] + rows.beside(grown) { queue.push(turn_of(row), (a, b) => a < b) }
  }

  rows.in_order(stretches[0].from)
}

// The shortest goes first, and then the one at the lower chainage.
fn turn_of(row: Stretch) -> (Int, Int) { (row.length(), row.from) }

// The rows so far. They're kept by their ends, since a list would have to shift at every fold.
type Rows { by_start: Map<Chainage, Stretch>, start_by_end: Map<Chainage, Chainage> }

fn Rows.new(stretches: [Stretch]) -> Rows {
  var rows = Rows { by_start: Map(), start_by_end: Map() }
  for stretch in stretches { rows.add(stretch) }
  rows
}

fn Rows.add(edit self, row: Stretch) {
  @by_start[row.from] = row
  @start_by_end[row.to] = row.from
}

fn Rows.starting_at(self, chainage: Int) -> Stretch? { @by_start.get(chainage) }

fn Rows.ending_at(self, chainage: Int) -> Stretch? { @starting_at(try @start_by_end.get(chainage)) }

fn Rows.beside(self, row: Stretch) -> List<Stretch> {
  var found = List<Stretch>()
  if @ending_at(row.from) is some(before) { found.push(before) }
  if @starting_at(row.to) is some(after) { found.push(after) }
  found
}

// Makes one row of two that meet, with the class of `keeper`, and returns it.
fn Rows.join(edit self, keeper: Stretch, other: Stretch) -> Stretch {
  row = Stretch {
    from: min(keeper.from, other.from),
    to: max(keeper.to, other.to),
    rating: keeper.rating,
    lowest_rqd: lower(keeper.lowest_rqd, other.lowest_rqd),
    formations: union(keeper.formations, other.formations, formation => Int(formation)),
    faults: union(keeper.faults, other.faults, fault => Int(fault)),
  }

  cut = max(keeper.from, other.from)
  @by_start.swap_remove(cut)
  @start_by_end.swap_remove(cut)
  @add(row)
  row
}

fn Rows.in_order(self, first: Chainage) -> List<Stretch> {
  var rows = List<Stretch>(), from = first
  while @starting_at(from) is some(row) {
    from = row.to
    rows.push(row)
  }

  rows
}

fn union<T: Equal + Copy>(a: [T], b: [T], position: fn(T) -> Int) -> List<T> {
  var both = (a + b).sorted_by(position)
  both.dedup()
  both
}
