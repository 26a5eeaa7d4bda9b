// Why division is right.

part of forty

// A quotient of significands, with a sticky bit after it for the remainder.
spec fn sticky_quotient(top: Int, bottom: Int) -> Int {
  require bottom > 0

  2 * (top / bottom) + Int(top % bottom != 0)
}

// `sticky_bit_is_enough`, for a ratio.
proof fn sticky_ratio_is_enough(code: Int, word: Int, exponent: Int, top: Int, bottom: Int) {
  spec bit = unit(exponent)

  require exponent >= grain_exponent, word >= 1 << 32, bottom > 0, is_nearest(code, word * bit)
  require top == word * bit * bottom
    or (word % 2 == 1 and (word - 1) * bit * bottom < top < (word + 1) * bit * bottom)

  claim is_nearest_ratio(code, top, bottom)

  if top != word * bit * bottom {
    no_boundary_is_near(code, word, exponent)
    if code > 0 { no_boundary_is_near(code - 1, word, exponent) }
  }
}

// It's enough to round the quotient of the significands, once the top one is shifted left.
proof fn quotient_is_right(x: Float40, a: Float40, b: Float40, places: Int) {
  spec is_negative = a.is_sign_negative() != b.is_sign_negative()
  spec word = sticky_quotient(a.magnitude() << places, b.magnitude())
  spec exponent = a.binade - b.binade - places - 1

  require a.is_ordinary(), b.is_ordinary(), places == 32 or places == 33
  require is_rounded(x, with_sign(is_negative, word * unit(exponent)))

  claim is_quotient(x, a, b)

  top = a.magnitude() << places
  bottom = b.magnitude()
  quotient_bound(top, bottom, 1 << 31)
  prove 2 * top == word * bottom
    or (word % 2 == 1 and (word - 1) * bottom < 2 * top < (word + 1) * bottom)

  value_of_fields(a)
  value_of_fields(b)
  scale = unit(exponent) * unit(b.binade + least_exponent)
  units_cancel(a.binade + least_exponent, b.binade + least_exponent, places + 1)
  prove value(a).abs() == a.magnitude() * unit(a.binade + least_exponent)
  prove value(b).abs() == bottom * unit(b.binade + least_exponent)
  prove value(a).abs() * unit(0) == 2 * top * scale
  scaling_keeps_order(2 * top, word * bottom, scale)
  sticky_ratio_is_enough(
    x.unsigned_bits(),
    word,
    exponent,
    a.magnitude() * unit(a.binade + least_exponent) * unit(0),
    bottom * unit(b.binade + least_exponent),
  )
}

proof fn units_cancel(top: Int, bottom: Int, places: Int) {
  require places >= 0,
    bottom >= grain_exponent,
    top - places >= grain_exponent,
    top - bottom - places >= grain_exponent
  claim unit(top) * unit(0) == (1 << places) * unit(top - bottom - places) * unit(bottom)

  unit_of_product(top - bottom - places, bottom)
  unit_of_sum(top - places, places)
  unfold unit(0)
}

// An odd number doesn't help a product to be a multiple of a power of two.
proof fn odd_factor_has_no_twos(odd: Int, other: Int, multiple: Int, places: Int) {
  require odd % 2 == 1, other > 0, places >= 0, odd * other == multiple * (1 << places)
  decreases places
  claim other >= 1 << places

  if places > 0 { odd_factor_has_no_twos(odd, other / 2, multiple, places - 1) }
}

// A tie has 32 significant bits, so its product with the divisor would have more than the dividend.
proof fn quotient_is_never_a_tie(top: Magnitude, bottom: Magnitude) {
  spec quotient = (top << 32) / bottom
  claim if (top << 32) % bottom == 0 { quotient % 4 == 0 }

  if (top << 32) % bottom == 0 and quotient % 4 != 0 {
    if quotient % 2 == 1 {
      odd_factor_has_no_twos(quotient, bottom, top, 32)
    } else {
      odd_factor_has_no_twos(quotient / 2, bottom, top, 31)
    }
  }
}

proof fn quick_quotient_is_right(x: Float40, a: Float40, b: Float40, spare_bits: Int) {
  spec quotient = (a.magnitude() << 32) / b.magnitude()
  spec is_negative = a.is_sign_negative() != b.is_sign_negative()

  require spare_bits == 1 or spare_bits == 2,
    1 << (30 + spare_bits) <= quotient < 1 << (31 + spare_bits)
  require x.binade == a.binade - b.binade - least_exponent - 32 + spare_bits,
    is_normal(x.binade),
    is_normal(b.binade)
  require x.significand == with_sign(is_negative, (quotient + spare_bits) >> spare_bits)

  claim is_quotient(x, a, b)

  sticky = sticky_quotient(a.magnitude() << 32, b.magnitude())
  word = with_sign(is_negative, sticky * if spare_bits == 1 { 1 << 30 } else { 1 << 29 })
  exact = with_sign(is_negative, sticky * unit(a.binade - b.binade - 33))
  quotient_is_never_a_tie(a.magnitude(), b.magnitude())
  unit_of_sum(x.binade + least_exponent - 32, 31 - spare_bits)
  word_is_nearest(x, word, word, exact)
  quotient_is_right(x, a, b, 32)
}
