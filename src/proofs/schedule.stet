// Why the totals add up to the tunnel's length.
part of schedule

pub proof fn totals_add_up(stretches: [Stretch], from: Int, to: Int) {
  require covers(stretches, from, to)
  claim sum_of_totals(stretches) == to - from

  if stretches.last() is some(last) {
    spec before = stretches[..stretches.size - 1]
    totals_add_up(before, from, last.from)
    seven_totals(before)
  }
}

proof fn seven_totals(stretches: [Stretch]) {
  claim sum_of_totals(stretches)
    == length_in(stretches, :rock(:very_poor))
      + length_in(stretches, :rock(:poor))
      + length_in(stretches, :rock(:fair))
      + length_in(stretches, :rock(:good))
      + length_in(stretches, :rock(:excellent))
      + length_in(stretches, :unknown)
      + length_in(stretches, :open_air)
}
