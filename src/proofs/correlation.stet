// Why the bedding through a point passes within a millimetre of it.
part of correlation

// Each share is rounded by less than a millimetre, and so is any blend of the two.
proof fn shares_add_up(
  left: Int,
  right: Int,
  left_weight: Int,
  right_weight: Int,
  part: Int,
  whole: Int,
) {
  require left_weight >= 0, right_weight >= 0, whole > 0
  require whole == left * left_weight + right * right_weight

  spec error = left * part / whole * left_weight + right * part / whole * right_weight - part
  claim error.abs() < left_weight + right_weight

  spec left_rest = left * part - left * part / whole * whole
  spec right_rest = right * part - right * part / whole * whole
  prove error * whole == -(left_rest * left_weight + right_rest * right_weight)
  prove (left_rest * left_weight).abs() <= (whole - 1) * left_weight
  prove (right_rest * right_weight).abs() <= (whole - 1) * right_weight
}
