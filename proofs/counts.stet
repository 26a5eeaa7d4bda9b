// Why the conversions to and from counts are right.

part of forty

// It's enough to round the quotient of a count and a scale that have each been shifted left.
proof fn count_quotient_is_right(
  x: Float40,
  count: Int,
  scale: Int,
  count_shift: Int,
  scale_shift: Int,
) {
  spec top = count.abs() << count_shift
  spec bottom = scale << scale_shift
  spec word = sticky_quotient(top << 33, bottom)
  spec exponent = scale_shift - count_shift - 34

  require 0 <= count_shift < 64, 0 <= scale_shift < 64, scale > 0
  require 1 << 63 <= top < 1 << 64, 1 << 63 <= bottom < 1 << 64
  require is_rounded(x, with_sign(count < 0, word * unit(exponent)))

  claim is_nearest_ratio(x.unsigned_bits(), count.abs() * unit(0), scale)

  quotient_bound(top << 33, bottom, 1 << 31)
  prove top << 34 == word * bottom
    or (word % 2 == 1 and (word - 1) * bottom < top << 34 < (word + 1) * bottom)

  bit = unit(-count_shift - 34)
  unit_of_sum(-count_shift - 34, 34)
  unit_of_sum(-count_shift, count_shift)
  unit_of_sum(-count_shift - 34, scale_shift)
  prove count.abs() * unit(0) == (top << 34) * bit
  prove unit(exponent) * scale == bottom * bit
  scaling_keeps_order(top << 34, (word - 1) * bottom, bit)
  sticky_ratio_is_enough(x.unsigned_bits(), word, exponent, count.abs() * unit(0), scale)
}

proof fn large_product_is_whole(x: Float40, scale: Int) {
  spec shift = x.binade - unit_binade
  spec count = (x.significand * scale) << shift

  require shift >= 0, scale >= 1

  claim has_a_count(x, scale) == (shift <= 33 and -(1 << 63) <= count < 1 << 63)
  claim if shift <= 33 { value(x) * scale == count * unit(0) }

  value_of_fields(x)
  unit_of_sum(0, shift)
  if shift > 33 { shift_of_sum(34, shift - 34) }
}

proof fn small_product_is_rounded(x: Float40, scale: Int, count: Int) {
  spec distance = unit_binade - x.binade
  spec product = x.significand * scale

  require distance > 0, 1 <= scale < 1 << 63
  require is_nearest_whole(count, product, 1 << min(distance, 95))

  claim is_nearest_whole(count, value(x) * scale, unit(0))
  claim has_a_count(x, scale) == (-(1 << 63) <= count < 1 << 63)

  value_of_fields(x)
  if not x.is_zero() {
    unit_of_sum(-distance, distance)

    // Past 95 places the count is 0, however long the shift is.
    prove is_nearest_whole(count, product, 1 << distance)
  }
}

// A normal number is at least 2^30 times as large as the step to either neighbor.
proof fn steps_are_small(code: Int) {
  spec twice = 2 * value_at(code)

  require code > hidden_bit

  claim (boundary(code) - twice) * hidden_bit <= value_at(code)
  claim (twice - boundary(code - 1)) * hidden_bit <= value_at(code)

  binade = code / hidden_bit - 1
  binade_is_even(binade, code - binade * hidden_bit)
  below = (code - 1) / hidden_bit - 1
  binade_is_even(below, code - 1 - below * hidden_bit)
}

// A count's number is normal at any scale, so it's out by no more than a part in 2^31. For a count
// of up to 30 bits, that's less than half of one.
internal proof fn small_count_is_kept(x: Float40, count: Int, scale: Int) {
  spec code = x.unsigned_bits()

  require 0 < count.abs() < hidden_bit, 1 <= scale < 1 << 63
  require is_nearest_ratio(code, count.abs() * unit(0), scale), x.is_sign_negative() == (count < 0)

  claim x.is_finite(), 2 * (value(x) * scale - count * unit(0)).abs() < unit(0)

  unfold unit(0)
  if code <= hidden_bit {
    values_are_in_order(code, hidden_bit + 1)
    values_are_in_order(code + 1, hidden_bit + 1)
    prove boundary(code) <= 1 << 550
  }

  prove hidden_bit < code < infinity_bits
  steps_are_small(code)
  prove 2 * (value_at(code) * scale - count.abs() * unit(0)).abs() < unit(0)
}

// Only one encoding is the nearest, whether the answer is put as a ratio or not.
internal proof fn whole_ratio_is_rounded_alike(x: Float40, y: Float40, exact: Int) {
  require is_nearest_ratio(x.unsigned_bits(), exact.abs(), 1), is_rounded(y, exact)
  require x.is_sign_negative() == y.is_sign_negative()
  claim x.bits() == y.bits()

  low = min(x.unsigned_bits(), y.unsigned_bits())
  high = max(x.unsigned_bits(), y.unsigned_bits())
  if low < high {
    values_are_in_order(low, high - 1)
    values_are_in_order(low + 1, high)
  }

  prove x.unsigned_bits() == y.unsigned_bits()
}
