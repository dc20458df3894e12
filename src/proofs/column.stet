// Why two columns of one rock are recognized as that.
part of column

pub spec fn Column.has_only(self, rock: Formation) -> Bool {
  every depth: Int, other: Formation {
    if @has(depth, other) { other == rock }
  }
}

pub proof fn one_rock_is_recognized(left: Column, right: Column, rock: Formation) {
  require left.reaches(0), left.has_only(rock), right.reaches(0), right.has_only(rock)
  claim are_one_rock(left, right)

  prove every interval in left.logged { left.has(interval.span.top, interval.formation) }
  prove every interval in right.logged { right.has(interval.span.top, interval.formation) }
}
