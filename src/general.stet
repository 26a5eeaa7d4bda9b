// The arithmetic for any operands, which the quick paths fall back on. Each operation first deals
// with zeros, infinities and NaNs, and then works out enough of the exact answer for `round`.

part of forty

fn general_add(a: Float40, b: Float40) -> Float40 {
  claim is_sum(result, a, b)

  if not (a.is_ordinary() & b.is_ordinary()) { return add_special(a, b) }

  // With 32 spare bits, nothing falls off the smaller term unless it's too small to cancel much.
  first = a.as_encoded()
  second = b.as_encoded()

  // Each is still worth what its term is.
  proof {
    encoded_value(a)
    encoded_value(b)
  }

  round_sum(a.is_sign_negative(), first, b.is_sign_negative(), second)
}

// The sum, when at least one term is zero, infinite or a NaN.
fn add_special(a: Float40, b: Float40) -> Float40 {
  require not (a.is_ordinary() and b.is_ordinary())
  claim is_sum(result, a, b) by {
    value_of_fields(a)
    value_of_fields(b)  // Either may be the zero.
    if result.is_finite() { number_is_rounded(result) }
  }

  if a.is_nan() or b.is_nan() { return nan }
  if a == b.neg() {
    return if a.is_zero() { zero } else { nan }
  }

  if a.binade > b.binade { a } else { b }
}

// An ordinary number's absolute value, with 32 spare bits. A subnormal has leading zeros here, as
// it does in its encoding.
inline fn Float40.as_encoded(self) -> Scaled {
  require -fraction_width <= @binade <= top_binade
  claim 0 < result.significand < 1 << 63, result.significand % (1 << 32) == 0
  claim result.significand >= 1 << 62 or result.exponent == least_exponent - 32
  claim least_exponent - 32 <= result.exponent <= 1000
  claim @unsigned_bits()
    == (result.exponent - least_exponent + 32) * hidden_bit + (result.significand >> 32)

  shift = max(-Int(@binade), 0)
  Scaled {
    significand: u64(@magnitude() >> shift) << 32,
    exponent: @binade + shift + least_exponent - 32,
  }
}

// Each term has up to 63 bits, which leaves room for a carry, and ends in a 0. One that has the
// higher exponent has all 63.
spec fn are_ready_to_add(a: Scaled, b: Scaled) -> Bool {
  0 < a.significand < 1 << 63
    and a.significand % 2 == 0
    and grain_exponent + 63 <= a.exponent <= 1000
    and 0 < b.significand < 1 << 63
    and b.significand % 2 == 0
    and grain_exponent + 63 <= b.exponent <= 1000
    and (a.exponent <= b.exponent or a.significand >= 1 << 62)
    and (b.exponent <= a.exponent or b.significand >= 1 << 62)
}

inline fn round_sum(is_a_negative: Bool, a: Scaled, is_b_negative: Bool, b: Scaled) -> Float40 {
  spec exact = with_sign(is_a_negative, a.value()) + with_sign(is_b_negative, b.value())
  proved require are_ready_to_add(a, b)
  claim is_rounded_sum(result, exact, is_a_negative and is_b_negative)

  exponent = max(a.exponent, b.exponent)
  left = shift_sticky(a.significand, exponent - a.exponent)
  right = shift_sticky(b.significand, exponent - b.exponent)

  are_opposed = is_a_negative != is_b_negative
  total = add_or_subtract(max(left, right), min(left, right), are_opposed)
  proof {
    if a.exponent >= b.exponent {
      sum_stands_for(a, b, are_opposed)
    } else {
      sum_stands_for(b, a, are_opposed)
    }
  }

  if total == 0 { return zero }

  is_negative = is_b_negative != (are_opposed & (left > right))
  sum = round(is_negative, total, exponent)
  proof sticky_bit_is_enough(sum, is_negative, total, exponent, exact.abs())
  sum
}

// `simd` keeps this from being inlined, which would stop a loop of products from being vectorized.
simd fn general_mul(a: Float40, b: Float40) -> Float40 {
  claim is_product(result, a, b)

  proof if a.is_finite() and b.is_finite() { product_of_fields(a, b) }
  is_negative = a.is_sign_negative() != b.is_sign_negative()
  if not (a.is_ordinary() & b.is_ordinary()) { return mul_special(is_negative, a, b) }

  product = exact_product(a, b)
  round(is_negative, product.significand, product.exponent)
}

// The product, when at least one factor is zero, infinite or a NaN.
fn mul_special(is_negative: Bool, a: Float40, b: Float40) -> Float40 {
  if a.is_finite() and b.is_finite() { return zero.negated_if(is_negative) }
  if a.is_nan() or b.is_nan() or a.is_zero() or b.is_zero() { return nan }
  infinity.negated_if(is_negative)
}

// The absolute value of a * b, which takes at most 62 bits.
inline fn exact_product(a: Float40, b: Float40) -> Scaled {
  x = a.unpack()
  y = b.unpack()
  Scaled { significand: x.significand * y.significand, exponent: x.exponent + y.exponent }
}

fn general_div(a: Float40, b: Float40) -> Float40 {
  claim is_quotient(result, a, b)

  is_negative = a.is_sign_negative() != b.is_sign_negative()
  if not (a.is_ordinary() & b.is_ordinary()) { return div_special(is_negative, a, b) }

  // The quotient has 33 or 34 bits, so it includes the guard and round bits. The remainder gives
  // the sticky bit.
  top = a.unpack().widened_to(64)
  bottom = b.unpack()
  quotient = top.significand / bottom.significand
  is_inexact = top.significand % bottom.significand != 0
  word = (quotient << 1) | u64(is_inexact)
  prove top.significand == a.magnitude() << 33, top.exponent == a.binade + least_exponent - 33
  prove word == sticky_quotient(a.magnitude() << 33, b.magnitude())
  answer = round(is_negative, word, top.exponent - bottom.exponent - 1)
  proof quotient_is_right(answer, a, b, 33)
  answer
}

// The quotient, when at least one operand is zero, infinite or a NaN.
fn div_special(is_negative: Bool, a: Float40, b: Float40) -> Float40 {
  if a.is_nan() or b.is_nan() or a.binade == b.binade { return nan }
  (if a.binade < b.binade { zero } else { infinity }).negated_if(is_negative)
}

fn general_mul_add(a: Float40, b: Float40, addend: Float40) -> Float40 {
  claim is_fused(result, a, b, addend)

  if not (a.is_ordinary() & b.is_ordinary() & addend.is_ordinary()) {
    return mul_add_special(a, b, addend)
  }

  // Both terms get 63 bits, and the last of those is always 0. So a shift by one place loses
  // nothing, and terms that nearly cancel are subtracted exactly. After a longer shift at most one
  // leading bit cancels, and the sticky bit stays far below the guard bit.
  product = exact_product(a, b).widened_to(63)
  term = addend.unpack().widened_to(63)
  proof widening_keeps_value(exact_product(a, b), product)
  proof widening_keeps_value(addend.unpack(), term)
  proof unpacked_values(a, b)
  proof value_of_fields(addend)
  round_sum(a.is_sign_negative() != b.is_sign_negative(), product, addend.is_sign_negative(), term)
}

// The same, when at least one operand is zero, infinite or a NaN.
fn mul_add_special(a: Float40, b: Float40, addend: Float40) -> Float40 {
  require not (a.is_ordinary() and b.is_ordinary() and addend.is_ordinary())
  claim is_fused(result, a, b, addend)

  proof value_of_fields(addend)
  proof if a.is_finite() and b.is_finite() { product_of_fields(a, b) }
  proof value_of_fields(general_mul(a, b))

  // Here the product is exact, so the addition is the only rounding.
  if not (a.is_ordinary() and b.is_ordinary()) { return general_add(general_mul(a, b), addend) }

  // Here it may not be. An addition would lose the sign of a product that rounds to zero, and make
  // a NaN from one that overflows.
  if addend.is_zero() { general_mul(a, b) } else if addend.is_nan() { nan } else { addend }
}

fn general_from_int(n: Int) -> Float40 {
  require n != 0
  claim is_rounded(result, n * unit(0))

  round(n < 0, u64(i128(n).abs()), 0)
}

// a + b or a - b, without a branch. It subtracts by adding the two's complement.
inline fn add_or_subtract(a: u64, b: u64, is_subtraction: Bool) -> u64 {
  claim result == if is_subtraction { a -% b } else { a +% b }

  flip = u64(0) -% u64(is_subtraction)
  a +% ((b ^ flip) -% flip)
}
