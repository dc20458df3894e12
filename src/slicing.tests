import ./site_file

const holes = "borehole A 0 0\nformation 0 1 Tuff\nborehole B 1 0\nformation 0 1 Tuff\n"

fn sliced(numbers: Str) -> List<TunnelSlice> {
  slices_of(site_file.parse(holes + "tunnel {numbers}").tunnel else panic("it has one"))
}

fn fault_through(numbers: Str) -> Fault { site_file.parse(holes + "fault F {numbers}").faults[0] }

test "cuts at every whole metre, and at each of the floor's points" {
  expect sliced("8 -1.5 0 0.25 0 0.251 9 2 0 3.5 0").map(slice => (slice.from, slice.to)) == [
    (-1500, -1000),
    (-1000, 0),
    (0, 250),
    (250, 251),
    (251, 1000),
    (1000, 2000),
    (2000, 3000),
    (3000, 3500),
  ]
}

test "the points are at the floor, at every centimetre and at the crown" {
  (height, elevations) = each(("0.001", "0 1"), ("0.02", "0 10 20"), ("0.025", "0 10 20 25"))
  points = sliced("{height} 0 0 1 0")[0].points()
  expect points.map(point => "{point.elevation}").join(" ") == elevations
  expect points.all(point => point.chainage == 500)
}

test "the middle is rounded down, and then the floor there, even below zero" {
  expect sliced("1 0 0 0.003 1")[0].points()[0] == Point { chainage: 1, elevation: 333 }
  expect sliced("1 -0.003 0 0 -1")[0].points()[0] == Point { chainage: -2, elevation: -334 }
}

test "a fault touches a slice at an edge or a corner, and not a millimetre off" {
  slice = sliced("2 0 0 1 1")[0]
  (on, off) = each(
    ("0 9 0 8", "-0.001 9 -0.001 8"),
    ("1 8 1 9", "1.001 8 1.001 9"),
    ("5 5 6 6", "5 4.999 6 5.999"),
    ("0 2 1 3", "0 2.001 1 3.001"),
    ("9 0 8 0", "9 -0.001 8 -0.001"),
    ("8 3 9 3", "8 3.001 9 3.001"),
    ("1 1 2 9", "1.001 1 2.001 9"),
    ("0 2 1 9", "0 2.001 1 9.001"),
  )
  expect slice.touches(fault_through(on)) and not slice.touches(fault_through(off))
}

test "a slice's corners aren't rounded" {
  // The floor is 333 1/3 mm up at the first cut, and 666 2/3 mm at the second.
  slices = sliced("5 0 0 3 1")
  expect slices.map(slice => slice.touches(fault_through("0 0.333 1 0.333")))
    == [true, false, false]
  expect slices.map(slice => slice.touches(fault_through("0 0.666 1 0.666"))) == [true, true, false]
}

test "the largest lengths don't overflow" {
  slices = sliced("30 900000 -100000 1000000 100000")
  fault = fault_through("-1000000 -100000 1000000 100000")
  expect slices.size == 100_000
  expect slices[99_999].touches(fault) and not slices[0].touches(fault)
  expect slices[99_999].points().last() == Point { chainage: 999_999_500, elevation: 100_029_000 }
}
