// Why the conversions to and from counts are right.

part of forty

// It's enough to round the quotient of a count and a scale that have each been shifted left.
proof fn count_quotient_is_right(
  x: Float40,
  count: Int,
  scale: Int,
  count_shift: Int,
  scale_shift: Int,
) {
  spec top = count.abs() << count_shift
  spec bottom = scale << scale_shift
  spec word = sticky_quotient(top << 33, bottom)
  spec exponent = scale_shift - count_shift - 34

  require 0 <= count_shift < 64, 0 <= scale_shift < 64, scale > 0
  require 1 << 63 <= top < 1 << 64, 1 << 63 <= bottom < 1 << 64
  require is_rounded(x, with_sign(count < 0, word * unit(exponent)))

  claim is_nearest_ratio(x.unsigned_bits(), count.abs() * unit(0), scale)

  quotient_bound(top << 33, bottom, 1 << 31)
  prove top << 34 == word * bottom
    or (word % 2 == 1 and (word - 1) * bottom < top << 34 < (word + 1) * bottom)

  bit = unit(-count_shift - 34)
  unit_of_sum(-count_shift - 34, 34)
  unit_of_sum(-count_shift, count_shift)
  unit_of_sum(-count_shift - 34, scale_shift)
  prove count.abs() * unit(0) == (top << 34) * bit
  prove unit(exponent) * scale == bottom * bit
  scaling_keeps_order(top << 34, (word - 1) * bottom, bit)
  scaling_keeps_order(top << 34, (word + 1) * bottom, bit)
  sticky_ratio_is_enough(x.unsigned_bits(), word, exponent, count.abs() * unit(0), scale)
}

proof fn large_product_is_whole(x: Float40, scale: Int) {
  spec shift = x.binade - unit_binade
  spec count = (x.significand * scale) << shift

  require shift >= 0, scale >= 1

  claim has_a_count(x, scale) == (shift <= 33 and -(1 << 63) <= count < 1 << 63)
  claim if shift <= 33 { value(x) * scale == count * unit(0) }

  value_of_fields(x)
  unit_of_sum(0, shift)
  if shift > 33 {
    shift_of_sum(34, shift - 34)
    prove count.abs() >= 1 << 64
  }

  if x.is_finite() {
    prove value(x) * scale == count * unit(0)
    nearest_count_fits(x, scale, count)
  }
}

proof fn nearest_count_fits(x: Float40, scale: Int, count: Int) {
  require x.is_finite(), is_nearest_multiple(count, unit(0), value(x) * scale)
  claim has_a_count(x, scale) == (-(1 << 63) <= count < 1 << 63)
}

proof fn small_product_is_rounded(x: Float40, scale: Int, count: Int) {
  spec distance = unit_binade - x.binade
  spec product = x.significand * scale

  require distance > 0, 1 <= scale < 1 << 63
  require is_nearest_multiple(count, 1 << min(distance, 95), product)

  claim is_nearest_multiple(count, unit(0), value(x) * scale)
  claim has_a_count(x, scale) == (-(1 << 63) <= count < 1 << 63)

  value_of_fields(x)
  if distance > 95 {
    shift_of_sum(95, distance - 95)
    prove product.abs() < 1 << 94
    prove count == 0
  }

  if not x.is_zero() {
    bit = unit(-distance)
    unit_of_sum(-distance, distance)
    prove is_nearest_multiple(count, 1 << distance, product)
    scaling_keeps_nearest(count, 1 << distance, product, bit)
  }

  nearest_count_fits(x, scale, count)
}

proof fn scaling_keeps_nearest(count: Int, step: Int, exact: Int, factor: Int) {
  require factor > 0, is_nearest_multiple(count, step, exact)
  claim is_nearest_multiple(count, step * factor, exact * factor)
}
