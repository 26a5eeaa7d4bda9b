// Conversion to and from whole counts of a unit, such as millimeters. A count or a scale may have
// more bits than a number holds, so neither is converted by itself, which would round twice.

part of forty

// How many counts make one unit, such as 1000 for the millimeters in a meter.
pub type Scale = Int where it >= 1

// The nearest number to count / scale, with ties to even. A count of 0 gives +0.
pub fn from_count(count: Int, scale: Scale) -> Float40 {
  claim is_nearest_ratio(result.unsigned_bits(), count.abs() * unit(0), scale)
  claim result.is_sign_negative() == (count < 0)

  if count == 0 { return zero }

  // As in `general_div`, the quotient has 33 or 34 bits, and the remainder gives the sticky bit.
  top = Scaled { significand: u64(i128(count).abs()), exponent: 0 }.widened_to(64)
  bottom = Scaled { significand: u64(scale), exponent: 0 }.widened_to(64)
  dividend = i128(top.significand) << 33
  quotient = dividend / bottom.significand
  is_inexact = dividend % bottom.significand != 0
  word = u64(2 * quotient) + u64(is_inexact)
  answer = round(count < 0, word, top.exponent - bottom.exponent - 34)
  proof count_quotient_is_right(answer, count, scale, -top.exponent, -bottom.exponent)
  answer
}

// The nearest whole count to self * scale, with ties to even. It's none for an infinity or a NaN,
// or if that count doesn't fit an Int.
pub fn Float40.round_to_count(self, scale: Scale) -> Int? {
  claim (result is not none) == has_a_count(self, scale)
  claim if result is some(count) { is_nearest_whole(count, value(self) * scale, unit(0)) }

  // The product has 31 to 94 bits. So no count fits if it's shifted left more than 33 places, as
  // it would be for an infinity or a NaN. And it's under a half once it's shifted right 95.
  product = i128(@significand) * scale
  shift = Int(@binade) - unit_binade
  if shift >= 0 {
    proof large_product_is_whole(self, scale)
    return if shift <= 33 { Int.of(product << shift) } else { none }
  }

  count = shift_to_even(product, min(-shift, 95))
  proof small_product_is_rounded(self, scale, count)
  Int.of(count)
}

// Shifts right, and rounds to the nearest, with ties to even.
inline fn shift_to_even(product: i128, distance: Int) -> i128 {
  require 1 <= distance <= 95, -(1 << 94) < product < 1 << 94
  claim is_nearest_whole(result, product, 1 << distance)

  half = i128(1) << (distance - 1)
  (product + half - 1 + ((product >> distance) & 1)) >> distance
}
