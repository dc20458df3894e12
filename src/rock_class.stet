// Deere's rock mass classes, by rock quality designation (RQD).

// The percentage of a core run that came up in sound pieces of 100 mm or more.
pub type Rqd = Int where 0 <= it <= 100

// The classes, from worst to best. A band includes both of its ends.
pub table RockClass | title: Str  | lowest: Rqd | highest: Rqd {
  very_poor         | "Very poor" | 0           | 24
  poor              | "Poor"      | 25          | 49
  fair              | "Fair"      | 50          | 74
  good              | "Good"      | 75          | 89
  excellent         | "Excellent" | 90          | 100
}

pub fn classify(rqd: Rqd) -> RockClass {
  // The result's band contains the RQD and no other does, so the bands have no gap or overlap.
  claim every class: RockClass { (class.lowest <= rqd <= class.highest) == (class == result) }

  match rqd {
    0..=24 => :very_poor
    25..=49 => :poor
    50..=74 => :fair
    75..=89 => :good
    else => :excellent
  }
}

pub proof fn better_rock_never_gets_a_poorer_class(worse: Rqd, better: Rqd) {
  require worse <= better
  claim Int(classify(worse)) <= Int(classify(better))
}

test "both ends of each band" {
  expect classify(each(0, 24)) == :very_poor
  expect classify(each(25, 49)) == :poor
  expect classify(each(50, 74)) == :fair
  expect classify(each(75, 89)) == :good
  expect classify(each(90, 100)) == :excellent
}
