// The faults cut the section into blocks. Two places are in one block if they're on the same side
// of every fault.
part proofs/blocks

import ./site { Borehole, Depth, Fault, Point, Span }

// As seen from a fault's first point, facing its second.
pub type Side = left | right | neither

// A side for each of the site's faults.
pub type Block = List<Side>

// A place where a fault meets a straight path. It's `along / whole` of the way from the fault's
// first point to its second, or beyond either, and `part / whole` of the way along the path.
pub spec data Meeting { along: Int, part: Int, whole: Int }

pub spec fn meets(fault: Fault, start: Point, end: Point, meeting: Meeting) -> Bool {
  Meeting { along, part, whole } = meeting
  whole > 0
    and 0 <= part <= whole
    and (whole - along) * fault.from.chainage + along * fault.to.chainage
      == (whole - part) * start.chainage + part * end.chainage
    and (whole - along) * fault.from.elevation + along * fault.to.elevation
      == (whole - part) * start.elevation + part * end.elevation
}

// Whether the straight path from one point to another touches the fault. This is what "across a
// fault" means, and it doesn't use `offset`, so that it can be a check on it.
pub spec fn is_between(fault: Fault, start: Point, end: Point) -> Bool {
  any meeting: Meeting { meets(fault, start, end, meeting) }
}

// This is positive to the fault's left and negative to its right, and grows with the distance.
pub fn offset(fault: Fault, point: Point) -> Int {
  claim if point == fault.from or point == fault.to { result == 0 }

  // For someone who faces along the fault toward higher chainage, what is above it is on the left.
  claim if point.chainage == fault.from.chainage < fault.to.chainage {
    (result > 0) == (point.elevation > fault.from.elevation)
  }

  (fault.to.chainage - fault.from.chainage) * (point.elevation - fault.from.elevation)
    - (fault.to.elevation - fault.from.elevation) * (point.chainage - fault.from.chainage)
}

// Two points have offsets of one sign just if the fault isn't between them.
pub proof fn offsets_tell_the_sides(fault: Fault, start: Point, end: Point) {
  spec a = offset(fault, start)
  spec b = offset(fault, end)
  claim ((a > 0 and b > 0) or (a < 0 and b < 0)) == not is_between(fault, start, end)

  spec x = start.chainage - fault.from.chainage
  spec y = start.elevation - fault.from.elevation
  spec dx = fault.to.chainage - fault.from.chainage
  spec dy = fault.to.elevation - fault.from.elevation
  spec along = y * (end.chainage - start.chainage) - x * (end.elevation - start.elevation)
  if (a > 0 and b > 0) or (a < 0 and b < 0) {
    prove every meeting: Meeting { not meets(fault, start, end, meeting) } by {
      if meets(fault, start, end, meeting) { offset_is_zero_at(fault, start, end, meeting) }
    }
  } else if a == 0 {
    prove (dx * dx + dy * dy) * x == (x * dx + y * dy) * dx
    prove (dx * dx + dy * dy) * y == (x * dx + y * dy) * dy
    prove meets(fault, start, end, Meeting {
      along: x * dx + y * dy,
      part: 0,
      whole: dx * dx + dy * dy,
    })
  } else if a > 0 {
    prove meets(fault, start, end, Meeting { along, part: a, whole: a - b })
  } else {
    prove meets(fault, start, end, Meeting { along: -along, part: -a, whole: b - a })
  }
}

proof fn offset_is_zero_at(fault: Fault, start: Point, end: Point, meeting: Meeting) {
  require meets(fault, start, end, meeting)
  claim (meeting.whole - meeting.part) * offset(fault, start) + meeting.part * offset(fault, end)
    == 0
}

// The side of the straight piece from `start` to `end`. It may touch the fault with one end, but
// it's on neither side if it crosses the fault or lies along it.
pub fn side_of(fault: Fault, start: Point, end: Point) -> Side {
  low = min(offset(fault, start), offset(fault, end))
  high = max(offset(fault, start), offset(fault, end))
  if low >= 0 and high > 0 { :left } else if high <= 0 and low < 0 { :right } else { :neither }
}

// Returns none if the piece crosses a fault or lies along one.
pub fn block_of_piece(faults: [Fault], start: Point, end: Point) -> Block? {
  claim (result is none) == any fault in faults { side_of(fault, start, end) is :neither }
  claim if result is some(block) {
    block.size == faults.size
      and every i in 0..faults.size { block[i] == side_of(faults[i], start, end) }
  }

  sides = faults.map(fault => side_of(fault, start, end))
  if sides.has(:neither) { none } else { sides }
}

// Returns none if the point is on a fault.
pub fn block_at(faults: [Fault], point: Point) -> Block? {
  claim (result is none) == any fault in faults { offset(fault, point) == 0 }
  claim if result is some(block) { is_inside(faults, block, point) }

  block_of_piece(faults, point, point)
}

pub spec fn is_inside(faults: [Fault], block: Block, point: Point) -> Bool {
  block.size == faults.size and every i in 0..faults.size {
    block[i] is not :neither and block[i] == side_of(faults[i], point, point)
  }
}

// A depth that is exactly at a fault is on the side of the ground below it.
pub spec fn side_at(fault: Fault, hole: Borehole, depth: Depth) -> Side {
  here = offset(fault, hole.point_at(depth))
  sign = if here != 0 { here } else { fault.from.chainage - fault.to.chainage }
  if sign > 0 { :left } else if sign < 0 { :right } else { :neither }
}

// The stretch has every depth at which the hole is inside the block, and none in another block.
pub spec fn is_stretch(faults: [Fault], hole: Borehole, block: Block, stretch: Span?) -> Bool {
  (every depth in 0..hole.depth() {
    if is_inside(faults, block, hole.point_at(depth)) {
      stretch is some(span) and span.top <= depth < span.bottom
    }
  })
    and (if stretch is some(span) {
      span.bottom <= hole.depth() and stays_in(faults, hole, block, span)
    })
}

pub spec fn stays_in(faults: [Fault], hole: Borehole, block: Block, span: Span) -> Bool {
  block.size == faults.size and every i in 0..faults.size {
    every depth in span.top..span.bottom { side_at(faults[i], hole, depth) == block[i] }
  }
}

// The depths over which the hole is in each block that it enters. A block is convex, so the hole
// never enters one twice.
pub fn stretches(faults: [Fault], hole: Borehole) -> Map<Block, Span> {
  claim every block: Block { is_stretch(faults, hole, block, result.get(block)) }

  cuts = cuts_of(faults, hole)
  var found = Map<Block, Span>()
  for i in 1..cuts.size {
    invariant every block, span in found {
      span.bottom <= cuts[i - 1] and is_stretch(faults, hole, block, span)
    }

    invariant every depth in 0..cuts[i - 1] {
      every block: Block {
        if is_inside(faults, block, hole.point_at(depth)) { found.has(block) }
      }
    }

    proof between_cuts(faults, hole, cuts, i)

    // The top of a stretch may be on a fault, so ask about its last millimetre.
    block = block_at(faults, hole.point_at(cuts[i] - 1)) else continue
    found[block] = Span { top: cuts[i - 1], bottom: cuts[i] }
  }

  found
}

// The two ends of the hole and each depth at which it changes block, from the top down.
fn cuts_of(faults: [Fault], hole: Borehole) -> List<Depth> {
  claim are_cuts(faults, hole, result)

  var cuts: List<Depth> = [0, hole.depth()]
  cuts.append(faults.filter_map(fault => crossing_depth(fault, hole)))
  cuts.sort()
  cuts.dedup()
  cuts
}

spec fn are_cuts(faults: [Fault], hole: Borehole, cuts: [Depth]) -> Bool {
  cuts.size > 0
    and cuts[0] == 0
    and cuts[cuts.size - 1] == hole.depth()
    and cuts.strictly_sorted((a, b) => a < b)
    and (every fault in faults {
      if crossing_depth(fault, hole) is some(cut) { cuts.has(cut) }
    })
    and every cut in cuts {
      cut == 0 or cut == hole.depth() or any fault in faults { crossing_depth(fault, hole) == cut }
    }
}

// The first whole millimetre that is at the fault or past it.
fn crossing_depth(fault: Fault, hole: Borehole) -> Depth? {
  across = fault.to.chainage - fault.from.chainage
  if across == 0 { return none }
  depth = -(-offset(fault, hole.point_at(0))).floor_div(across)
  if 0 <= depth < hole.depth() { depth } else { none }
}
