import ./site { Run }

fn at(chainage: Int, elevation: Int) -> Point { Point { chainage, elevation } }
fn fault_through(from: Point, to: Point) -> Fault { Fault { name: "F", from, to } }

// Its collar is at an elevation of 100, and it's 80 deep.
fn hole_at(chainage: Int) -> Borehole {
  runs: List<Run> = [Run { span: Span { top: 0, bottom: 80 }, rqd: 50 }]
  Borehole { name: "A", chainage, collar: 100, runs }
}

const dipping = fault_through(at(0, 100), at(100, 0))
const upright = fault_through(at(50, 0), at(50, 100))

test "a point has a side of each fault, even past the two points that were given" {
  expect block_at([dipping, upright], at(40, 70)) == [:left, :left]
  expect block_at([dipping, upright], at(60, 39)) == [:right, :right]
  expect block_at([dipping, upright], at(500, -399)) == [:left, :right]
  expect block_at([dipping, upright], at(40, 60)) is none
}

test "a piece may touch a fault, but not cross it or lie along it" {
  expect block_of_piece([dipping], at(40, 70), at(40, 60)) == [:left]
  expect block_of_piece([dipping], at(40, 60), at(40, 50)) == [:right]
  expect block_of_piece([dipping], at(40, 61), at(40, 59)) is none
  expect block_of_piece([upright], at(50, 70), at(50, 60)) is none
}

test "a fault splits the hole that it crosses" {
  found = stretches([dipping, upright], hole_at(30))
  expect found.size == 2
  expect found.get([:left, :left]) == Span { top: 0, bottom: 30 }
  expect found.get([:right, :left]) == Span { top: 30, bottom: 80 }
}

test "a hole that the faults miss is one stretch, and one drilled down a fault has none" {
  expect stretches([dipping], hole_at(each(-10, 0, 80, 90))).values()
    == [Span { top: 0, bottom: 80 }]
  expect stretches([upright], hole_at(50)).is_empty()
}

type Near = Int where 0 <= it <= 100

test "each depth off the faults is in its block's stretch" (lines: List<(Near, Near, Near, Near)>) {
  faults = lines
    .filter(((a, b, c, d)) => (a, b) != (c, d))
    .map(((a, b, c, d)) => fault_through(at(a, b), at(c, d)))
  hole = hole_at(30)
  found = stretches(faults, hole)
  for depth in 0..80 {
    block = block_at(faults, hole.point_at(depth)) else continue
    expect found.get(block) is some(span) and span.top <= depth < span.bottom
  }
}
