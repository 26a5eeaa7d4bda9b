// Why square roots are right.

part of forty

proof fn product_is_bounded(a: Int, most: Int, b: Int) {
  require a.abs() <= most
  claim (a * b).abs() <= most * b.abs()
}

// A cubic that passes `is_accurate` is within the tolerance of the true root.
proof fn cubic_is_close(cubic: Cubic, piece: Piece, offset: Int, square: Int, cube: Int) {
  spec reach = 1 << power_shift
  spec root = cubic.raised_root - tolerance - (1 << (spare_width - 1))
  spec estimate = root + offset * cubic.slope - square * cubic.bend + cube * cubic.twist
  spec radicand = (middle_of(piece) + offset) * scale_of(piece)

  require is_accurate(cubic, piece), offset.abs() <= reach
  require square == (offset * offset) >> power_shift, cube == (square * offset) >> power_shift

  claim estimate > tolerance / 2
  claim (estimate - tolerance) * (estimate - tolerance) < radicand
  claim radicand < (estimate + tolerance) * (estimate + tolerance)

  slope = Int(cubic.slope)
  bend = Int(cubic.bend)
  twist = Int(cubic.twist)
  prove 0 <= square <= reach
  off_square = offset * offset - reach * square
  off_cube = square * offset - reach * cube
  linear = 2 * root * slope - scale_of(piece)
  quadratic = reach * slope * slope - 2 * root * bend
  third = 2 * root * twist - 2 * reach * slope * bend

  // These are the terms that `is_accurate` adds up. Each is bounded in turn below.
  prove estimate * estimate - radicand
    == root * root
      - middle_of(piece) * scale_of(piece)
      + offset * linear
      + square * quadratic
      + cube * third
      + off_square * slope * slope
      - 2 * off_cube * slope * bend
      + square * square * bend * bend
      + 2 * offset * cube * slope * twist
      - 2 * square * cube * bend * twist
      + cube * cube * twist * twist

  product_is_bounded(offset, reach, linear)
  product_is_bounded(square, reach, quadratic)
  product_is_bounded(cube, reach, third)
  product_is_bounded(off_square, reach, slope * slope)
  product_is_bounded(off_cube, reach, slope * bend)
  term_is_bounded(square, square, bend, bend)
  term_is_bounded(offset, cube, slope, twist)
  term_is_bounded(square, cube, bend, twist)
  term_is_bounded(cube, cube, twist, twist)
  product_is_bounded(offset, reach, slope)
  product_is_bounded(cube, reach, twist)
  prove (estimate * estimate - radicand).abs() < tolerance * (2 * estimate - tolerance)
}

proof fn term_is_bounded(power: Int, other_power: Int, factor: Int, other_factor: Int) {
  spec reach = 1 << power_shift

  require power.abs() <= reach, other_power.abs() <= reach, factor >= 0, other_factor >= 0

  claim (power * other_power * factor * other_factor).abs() <= reach * reach * factor * other_factor

  product_is_bounded(power * other_power, reach * reach, factor * other_factor)
}

internal proof fn squares_are_in_order(low: Int, high: Int) {
  claim if low.abs() <= high { low * low <= high * high }
}

// An estimate that was raised by the tolerance and a half is too high by at most 1, and only if
// its fraction is small.
proof fn root_is_at_most_one_over(raised: Int, radicand: Int) {
  spec place = 1 << spare_width
  spec high = raised - place / 2
  spec low = high - 2 * tolerance
  spec root = raised >> spare_width

  require 1 << 60 <= radicand <= (1 << 62) - (1 << 31), high > 0
  require low * low < radicand * place * place < high * high

  claim hidden_bit <= root <= 2 * hidden_bit
  claim (root - 1) * (root - 2) < radicand <= root * (root + 1)
  claim if raised % place > 2 * tolerance { root * (root - 1) < radicand }
  claim if root * (root - 1) < radicand { root < 2 * hidden_bit } else { root > hidden_bit }

  squares_are_in_order(root * place - place / 2, low)
}

proof fn root_is_right(x: Float40, a: Float40, doublings: Int) {
  spec radicand = radicand_for(a.significand, doublings)

  require a.is_ordinary(), a.significand > 0, x.significand > 0, 0 <= doublings <= 1
  require a.binade == 2 * (x.binade - (bias - 1) / 2) + doublings
  require is_nearest_whole_root(x.significand, radicand)

  claim is_root(x, a)

  root = Int(x.significand)
  code = x.unsigned_bits()
  exponent = x.binade + least_exponent
  step = unit(exponent)
  value_of_fields(a)
  unit_of_product(exponent, exponent)
  unit_of_sum(2 * exponent, fraction_width + doublings)
  unfold unit(0)

  multiply_both_sides(
    unit(a.binade + least_exponent) * unit(0),
    radicand_for(1, doublings) * (step * step),
    a.significand,
  )

  binade_is_even(x.binade, root)
  binade_is_even(x.binade, root + 1)
  prove boundary(code) == (2 * root + 1) * step
  scaling_keeps_order(4 * radicand, (2 * root + 1) * (2 * root + 1), step * step)
  if root > hidden_bit {
    prove boundary(code - 1) == (2 * root - 1) * step
  } else {
    next_value_is_larger(code - 1)
    squares_are_in_order(boundary(code - 1) + 1, 2 * hidden_bit * step)
    scaling_keeps_order(1 << 60, radicand, step * step)
  }

  prove boundary(code - 1) * boundary(code - 1) < 4 * radicand * (step * step)
}
