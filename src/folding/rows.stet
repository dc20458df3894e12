// Keeps the rows while they're being folded.
part of folding

// The rows are kept by their ends, since a list would have to shift at every fold.
type Rows {
  by_start: Map<Chainage, Row>,
  start_by_end: Map<Chainage, Chainage>,
  unfolded: ProofOnly<List<Stretch>>,
}
  claim is_unbroken(@unfolded)
  claim are_linked(@by_start, @start_by_end, @unfolded[0].from, @unfolded[@unfolded.size - 1].to)
  claim every _, row in @by_start {
    loses_nothing(row.stretch, @unfolded) and is_fairly_rated(row.stretch, @unfolded)
  }
  claim every _, row in @by_start { is_half_or_more(row, @unfolded) }

// The row's own length is at least half of it, and that much of it had its rating.
spec fn is_half_or_more(row: Row, stretches: [Stretch]) -> Bool {
  Stretch { from, to, rating, .. } = row.stretch
  to - from <= 2 * row.own_length and row.own_length <= length_rated(stretches, rating, from, to)
}

// The two maps agree, and each row leads to the next, from one chainage to the other.
spec fn are_linked(
  by_start: Map<Chainage, Row>,
  start_by_end: Map<Chainage, Chainage>,
  first: Chainage,
  last: Chainage,
) -> Bool {
  (first == last or by_start.has(first))
    and (every from, row in by_start {
      row.stretch.from == from
        and first <= from < row.stretch.to <= last
        and start_by_end.get(row.stretch.to) == from
        and (row.stretch.to == last or by_start.has(row.stretch.to))
    })
    and every to, from in start_by_end { by_start.get(from) is some(row) and row.stretch.to == to }
}

spec fn Rows.has(self, row: Row) -> Bool { @by_start.get(row.stretch.from) == row }

fn Rows.new(stretches: [Stretch]) -> Rows {
  spec first = stretches[0].from
  proved require is_unbroken(stretches)
  claim result.unfolded == stretches

  var by_start = Map<Chainage, Row>(), start_by_end = Map<Chainage, Chainage>()
  for at, stretch in stretches {
    invariant are_linked(
      by_start,
      start_by_end,
      first,
      if at == 0 { first } else { stretches[at - 1].to },
    )
    invariant every _, row in by_start {
      stretches.has(row.stretch) and row.own_length == row.stretch.length()
    }

    by_start[stretch.from] = Row { stretch, own_length: stretch.length() }
    start_by_end[stretch.to] = stretch.from
  }

  proof stretches_rise(stretches)
  proof each_stretch_has_its_rating(stretches)
  Rows { by_start, start_by_end, unfolded: proof_only(stretches) }
}

fn Rows.starting_at(self, chainage: Int) -> Row? { @by_start.get(chainage) }

fn Rows.ending_at(self, chainage: Int) -> Row? { @starting_at(try @start_by_end.get(chainage)) }

fn Rows.beside(self, row: Row) -> List<Row> {
  var found = List<Row>()
  if @ending_at(row.stretch.from) is some(before) { found.push(before) }
  if @starting_at(row.stretch.to) is some(after) { found.push(after) }
  found
}

// Makes one row of two that meet, with the class of `keeper`, and returns it.
fn Rows.join(edit self, keeper: Row, other: Row) -> Row {
  proved require @has(keeper) and @has(other)
  proved require keeper.stretch.to == other.stretch.from or other.stretch.to == keeper.stretch.from
  proved require keeper.stretch.rating is not :open_air
  proved require keeper.stretch.rating == other.stretch.rating or keeper.counts_for(other)
  claim @has(result) and result.stretch.rating == keeper.stretch.rating
  claim @unfolded == old @unfolded

  row = keeper.grown_by(other)
  cut = max(keeper.stretch.from, other.stretch.from)

  prove loses_nothing(keeper.stretch, @unfolded) and loses_nothing(other.stretch, @unfolded)
  prove loses_nothing(row.stretch, @unfolded)
  prove is_fairly_rated(keeper.stretch, @unfolded) and is_fairly_rated(other.stretch, @unfolded)
  prove is_fairly_rated(row.stretch, @unfolded)
  proof lengths_rated_add_up(@unfolded, row.stretch.rating, row.stretch.from, cut, row.stretch.to)
  prove is_half_or_more(keeper, @unfolded) and is_half_or_more(other, @unfolded)
  prove is_half_or_more(row, @unfolded)

  @by_start.swap_remove(cut)
  @start_by_end.swap_remove(cut)
  @by_start[row.stretch.from] = row
  @start_by_end[row.stretch.to] = row.stretch.from
  row
}

fn Rows.in_order(self, first: Chainage) -> List<Stretch> {
  spec last = @unfolded[@unfolded.size - 1].to
  proved require first == @unfolded[0].from
  claim covers(result, first, last)
  claim every stretch in result { @starting_at(stretch.from)?.stretch == stretch }

  var stretches = List<Stretch>(), from = first
  while @starting_at(from) is some(row) {
    invariant covers(stretches, first, from) and (from == last or @by_start.has(from))
    invariant every done in stretches { @starting_at(done.from)?.stretch == done }

    from = row.stretch.to
    stretches.push(row.stretch)
  }

  stretches
}
