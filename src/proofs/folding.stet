// Why folding loses nothing, and marks down at most half of a row.
part of folding

proof fn stretches_rise(stretches: [Stretch]) {
  require is_unbroken(stretches)
  claim every j in 0..stretches.size {
    every i in 0..j { stretches[i].to <= stretches[j].from }
  }
}

spec fn position_at(stretches: [Stretch], chainage: Int) -> Int {
  require is_unbroken(stretches)
  require stretches[0].from <= chainage < stretches[stretches.size - 1].to
  claim 0 <= result < stretches.size and stretches[result].from <= chainage < stretches[result].to

  last = stretches.size - 1
  if stretches[last].from <= chainage { last } else { position_at(stretches[..last], chainage) }
}

// Each point of a row is in one of the stretches, whose class is no poorer than the row's.
proof fn fair_rows_are_safe(
  section: Section,
  tunnel: Tunnel,
  stretches: [Stretch],
  rows: [Stretch],
) {
  require is_unbroken(stretches)
  require covers(rows, stretches[0].from, stretches[stretches.size - 1].to)
  require every stretch in stretches { is_no_better_than_its_ground(section, tunnel, stretch) }
  require every row in rows { is_fairly_rated(row, stretches) }
  claim every row in rows { is_no_better_than_its_ground(section, tunnel, row) }

  stretches_rise(rows)
  prove every row in rows {
    every slice in slicing.slices_of(tunnel) {
      every point in slice.points() { schedule.is_safe_at(section, row, point) }
    }
  } by {
    if row.from <= point.chainage < row.to {
      spec stretch = stretches[position_at(stretches, point.chainage)]
      prove overlap(row, stretch)
      prove is_no_better_than_its_ground(section, tunnel, stretch)
      prove schedule.is_safe_at(section, stretch, point)
    }
  }
}

proof fn each_stretch_has_its_rating(stretches: [Stretch]) {
  claim every stretch in stretches {
    length_rated(stretches, stretch.rating, stretch.from, stretch.to) >= stretch.to - stretch.from
  }
}

proof fn lengths_rated_add_up(stretches: [Stretch], rating: Rating, from: Int, cut: Int, to: Int) {
  require from <= cut <= to

  spec before = length_rated(stretches, rating, from, cut)
  spec after = length_rated(stretches, rating, cut, to)
  claim before >= 0 and after >= 0 and length_rated(stretches, rating, from, to) == before + after

  if not stretches.is_empty() {
    lengths_rated_add_up(stretches[..stretches.size - 1], rating, from, cut, to)
  }
}
