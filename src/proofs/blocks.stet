// Why `stretches` finds where a hole is in each block.
part of blocks

// A hole changes block at each cut, and nowhere else.
proof fn between_cuts(faults: [Fault], hole: Borehole, cuts: [Depth], i: Int) {
  require are_cuts(faults, hole, cuts), 0 < i < cuts.size

  spec span = Span { top: cuts[i - 1], bottom: cuts[i] }
  spec last = hole.point_at(cuts[i] - 1)
  claim every block: Block {
    if is_inside(faults, block, last) { is_stretch(faults, hole, block, span) }
  }

  claim every depth in span.top..span.bottom {
    every block: Block {
      if is_inside(faults, block, hole.point_at(depth)) { is_inside(faults, block, last) }
    }
  }

  prove every fault in faults {
    every depth in span.top..span.bottom {
      side_at(fault, hole, depth) == side_at(fault, hole, span.bottom - 1)
        and (offset(fault, hole.point_at(depth)) == 0 or offset(fault, last) != 0)
    }
  } by {
    sides_down_a_hole(fault, hole, depth, span.bottom - 1)
  }

  prove every depth in 0..span.top {
    any fault in faults {
      side_at(fault, hole, depth) != side_at(fault, hole, span.bottom - 1)
    }
  } by {
    differs_across_a_cut(faults, hole, depth, span.top, span.bottom - 1)
  }

  prove every depth in span.bottom..hole.depth() {
    any fault in faults {
      side_at(fault, hole, depth) != side_at(fault, hole, span.bottom - 1)
    }
  } by {
    differs_across_a_cut(faults, hole, span.bottom - 1, span.bottom, depth)
  }
}

proof fn differs_across_a_cut(
  faults: [Fault],
  hole: Borehole,
  upper: Depth,
  cut: Depth,
  lower: Depth,
) {
  require upper < cut <= lower < hole.depth()
  require any fault in faults { crossing_depth(fault, hole) == cut }
  claim any fault in faults { side_at(fault, hole, upper) != side_at(fault, hole, lower) }

  if faults.first_where(fault => crossing_depth(fault, hole) == cut) is some(fault) {
    sides_down_a_hole(fault, hole, upper, lower)
  }
}

proof fn sides_down_a_hole(fault: Fault, hole: Borehole, upper: Depth, lower: Depth) {
  require upper <= lower < hole.depth()

  spec is_cut = crossing_depth(fault, hole) is some(cut) and upper < cut <= lower
  claim (side_at(fault, hole, upper) != side_at(fault, hole, lower)) == is_cut
  claim if offset(fault, hole.point_at(lower)) == 0 {
    is_cut or offset(fault, hole.point_at(upper)) == 0
  }

  spec across = fault.to.chainage - fault.from.chainage
  spec at_collar = offset(fault, hole.point_at(0))
  if across != 0 {
    sign_of_remainder(at_collar, across, upper)
    sign_of_remainder(at_collar, across, lower)
  }
}

proof fn sign_of_remainder(total: Int, step: Int, count: Int) {
  require step != 0

  spec enough = -(-total).floor_div(step)
  spec rest = total - step * count
  claim (count < enough) == if step > 0 { rest > 0 } else { rest < 0 }
  claim if rest == 0 { count == enough }
}
