// The faults cut the section into blocks. Two places are in one block if they're on the same side
// of every fault.
import ./site { Borehole, Depth, Fault, Point, Span }

// As seen from a fault's first point, facing its second.
pub type Side = left | right | neither

// A side for each of the site's faults.
pub type Block = List<Side>

// This is positive to the fault's left and negative to its right, and grows with the distance.
pub fn offset(fault: Fault, point: Point) -> Int {
  claim if point == fault.from or point == fault.to { result == 0 }

  (fault.to.chainage - fault.from.chainage) * (point.elevation - fault.from.elevation)
    - (fault.to.elevation - fault.from.elevation) * (point.chainage - fault.from.chainage)
}

// The side of the straight piece from `start` to `end`. It may touch the fault with one end, but
// it's on neither side if it crosses the fault or lies along it.
pub fn side_of(fault: Fault, start: Point, end: Point) -> Side {
  low = min(offset(fault, start), offset(fault, end))
  high = max(offset(fault, start), offset(fault, end))
  if low >= 0 and high > 0 { :left } else if high <= 0 and low < 0 { :right } else { :neither }
}

// Returns none if the piece crosses a fault or lies along one.
pub fn block_of_piece(faults: [Fault], start: Point, end: Point) -> Block? {
  claim (result is none) == any fault in faults { side_of(fault, start, end) is :neither }
  claim if result is some(block) {
    block.size == faults.size
      and every i in 0..faults.size { block[i] == side_of(faults[i], start, end) }
  }

  sides = faults.map(fault => side_of(fault, start, end))
  if sides.has(:neither) { none } else { sides }
}

// Returns none if the point is on a fault.
pub fn block_at(faults: [Fault], point: Point) -> Block? { block_of_piece(faults, point, point) }

// The depths over which the hole is in each block that it enters. A block is convex, so the hole
// never enters one twice.
pub fn stretches(faults: [Fault], hole: Borehole) -> Map<Block, Span> {
  var cuts: List<Depth> = [0, hole.depth()]
  cuts.append(faults.filter_map(fault => crossing_depth(fault, hole)))
  cuts.sort()
  cuts.dedup()

  var found = Map<Block, Span>()
  for i in 1..cuts.size {
    // The top of a stretch may be on a fault, so ask about its last millimetre.
    block = block_at(faults, hole.point_at(cuts[i] - 1)) else continue
    found[block] = Span { top: cuts[i - 1], bottom: cuts[i] }
  }

  found
}

// The first whole millimetre that is at the fault or past it.
fn crossing_depth(fault: Fault, hole: Borehole) -> Depth? {
  across = fault.to.chainage - fault.from.chainage
  if across == 0 { return none }
  depth = -(-offset(fault, hole.point_at(0))).floor_div(across)
  if 0 <= depth < hole.depth() { depth } else { none }
}
