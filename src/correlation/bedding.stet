// Follows the bedding from a point to each hole. Between two ties it fans from one to the other,
// and beyond the outermost it runs parallel to that one. With no ties it's level.
part of correlation

// A line along the bedding, and whether its bed thins to nothing at either hole.
pub data Bedding { tie: Tie, pinched_left: Bool = false, pinched_right: Bool = false }

pub fn Correlation.bedding_at(self, chainage: Int, elevation: Int) -> Bedding {
  require @left.chainage <= chainage <= @right.chainage
  spec on_left = @left.collar - result.tie.left
  spec on_right = @right.collar - result.tie.right
  spec from_left = chainage - @left.chainage
  spec from_right = @right.chainage - chainage
  spec miss = (on_left - elevation) * from_right + (on_right - elevation) * from_left

  // The line passes within a millimetre of the point, and through it if that's at a hole.
  claim miss.abs() < from_left + from_right
  claim if chainage == @left.chainage { on_left == elevation and not result.pinched_left }
  claim if chainage == @right.chainage { on_right == elevation and not result.pinched_right }
  claim not (result.pinched_left and result.pinched_right)
  claim if @follows_surface() {
    result.tie.left == result.tie.right
      and miss >= 0
      and not (result.pinched_left or result.pinched_right)
  }

  if @ties.is_empty() {
    return Bedding { tie: Tie { left: @left.collar - elevation, right: @right.collar - elevation } }
  }

  // Depths at this chainage are kept multiplied by the width, so that they're exact.
  width = @right.chainage - @left.chainage
  along = chainage - @left.chainage
  depth = blend(@left.collar, @right.collar, along, width) - elevation * width
  above = @ties.partition_point(tie => blend(tie.left, tie.right, along, width) <= depth)
  upper = @ties[max(above - 1, 0)]
  upper_depth = blend(upper.left, upper.right, along, width)
  if above == 0 or above == @ties.size {
    shift = (depth - upper_depth).floor_div(width)
    return Bedding { tie: Tie { left: upper.left + shift, right: upper.right + shift } }
  }

  lower = @ties[above]
  part = depth - upper_depth
  thickness = blend(lower.left, lower.right, along, width) - upper_depth
  proof shares_add_up(
    lower.left - upper.left,
    lower.right - upper.right,
    from_right,
    from_left,
    part,
    thickness,
  )
  Bedding {
    tie: Tie {
      left: upper.left + share(lower.left - upper.left, part, thickness),
      right: upper.right + share(lower.right - upper.right, part, thickness),
    },
    pinched_left: lower.left == upper.left,
    pinched_right: lower.right == upper.right,
  }
}

// The value that is `along` of the way from `left` to `right`, multiplied by `width`.
pub fn blend(left: Int, right: Int, along: Int, width: Int) -> Int {
  left * (width - along) + right * along
}

fn share(length: Int, part: Int, whole: Int) -> Int { Int(i128(length) * part / whole) }

// These follow the bedding from a depth in one hole to the other hole.
fn Correlation.from_left(self, depth: Int) -> Int {
  @bedding_at(@left.chainage, @left.collar - depth).tie.right
}

fn Correlation.from_right(self, depth: Int) -> Int {
  @bedding_at(@right.chainage, @right.collar - depth).tie.left
}

// The lines along the bedding through the top and the bottom of each interval that was logged.
pub fn Correlation.logged_edges(self) -> List<Tie> {
  edges_of(@left.logged).map(depth => Tie { left: depth, right: @from_left(depth) })
    + edges_of(@right.logged).map(depth => Tie { left: @from_right(depth), right: depth })
}
