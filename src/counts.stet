// Conversion to and from whole counts of a unit, such as millimeters. A count or a scale may have
// more bits than a number holds, so neither is converted by itself, which would round twice.

part of forty

// How many counts make one unit, such as 1000 for the millimeters in a meter.
pub type Scale = Int where it >= 1

// The nearest number to count / scale, with ties to even. A count of 0 gives +0.
pub fn from_count(count: Int, scale: Scale) -> Float40 {
  if count == 0 { return zero }

  // As in `general_div`, the quotient has 33 or 34 bits, and the remainder gives the sticky bit.
  top = Scaled { significand: u64(i128(count).abs()), exponent: 0 }.widened_to(64)
  bottom = Scaled { significand: u64(scale), exponent: 0 }.widened_to(64)
  dividend = i128(top.significand) << 33
  quotient = dividend / bottom.significand
  is_inexact = dividend % bottom.significand != 0
  round(count < 0, u64(2 * quotient) + u64(is_inexact), top.exponent - bottom.exponent - 34)
}

// The nearest whole count to self * scale, with ties to even. It's none for an infinity or a NaN,
// or if that count doesn't fit an Int.
pub fn Float40.round_to_count(self, scale: Scale) -> Int? {
  // The product has 31 to 94 bits. So no count fits if it's shifted left more than 33 places, and
  // it's under a half once it's shifted right 95.
  product = i128(@significand) * scale
  shift = Int(@binade) - unit_binade
  if shift > 33 { return none }
  Int.of(if shift >= 0 { product << shift } else { shift_to_even(product, min(-shift, 95)) })
}

// Shifts right, and rounds to the nearest, with ties to even.
inline fn shift_to_even(product: i128, distance: Int) -> i128 {
  require 1 <= distance <= 95, -(1 << 94) < product < 1 << 94

  half = i128(1) << (distance - 1)
  (product + half - 1 + ((product >> distance) & 1)) >> distance
}
