// The arithmetic for any operands, which the quick paths fall back on. Each operation first deals
// with zeros, infinities and NaNs, and then works out enough of the exact answer for `round`.

part of forty

fn general_add(a: Float40, b: Float40) -> Float40 {
  hint.no_inline()
  if not (a.is_ordinary() & b.is_ordinary()) { return add_special(a, b) }
  round_sum(a.is_sign_negative(), a.unpack(), b)
}

// The sum, when at least one term is zero, infinite or a NaN.
fn add_special(a: Float40, b: Float40) -> Float40 {
  if a.is_nan() or b.is_nan() { return nan }
  if a == b.neg() {
    return if a.is_zero() { zero } else { nan }
  }

  if a.binade > b.binade { a } else { b }
}

// Adds an ordinary number to an exact value of at most 62 bits.
inline fn round_sum(is_negative: Bool, exact: Scaled, addend: Float40) -> Float40 {
  // Both terms get 63 bits, which leaves room for a carry, and the last of those is always 0. So a
  // shift by one place loses nothing, and terms that nearly cancel are subtracted exactly. After a
  // longer shift at most one leading bit cancels, and the sticky bit stays far below the guard bit.
  first = exact.widened_to(63)
  second = addend.unpack().widened_to(63)
  exponent = max(first.exponent, second.exponent)
  left = shift_sticky(first.significand, exponent - first.exponent)
  right = shift_sticky(second.significand, exponent - second.exponent)

  are_opposed = is_negative != addend.is_sign_negative()
  total = add_or_subtract(max(left, right), min(left, right), are_opposed)
  if total == 0 { return zero }
  round(addend.is_sign_negative() != (are_opposed & (left > right)), total, exponent)
}

fn general_mul(a: Float40, b: Float40) -> Float40 {
  hint.no_inline()
  is_negative = a.is_sign_negative() != b.is_sign_negative()
  if not (a.is_ordinary() & b.is_ordinary()) { return mul_special(is_negative, a, b) }

  product = exact_product(a, b)
  round(is_negative, product.significand, product.exponent)
}

// The product, when at least one factor is zero, infinite or a NaN.
fn mul_special(is_negative: Bool, a: Float40, b: Float40) -> Float40 {
  if a.is_finite() and b.is_finite() { return zero.negated_if(is_negative) }
  if a.is_nan() or b.is_nan() or a.is_zero() or b.is_zero() { return nan }
  infinity.negated_if(is_negative)
}

// The absolute value of a * b, which takes at most 62 bits.
inline fn exact_product(a: Float40, b: Float40) -> Scaled {
  x = a.unpack()
  y = b.unpack()
  Scaled { significand: x.significand * y.significand, exponent: x.exponent + y.exponent }
}

fn general_div(a: Float40, b: Float40) -> Float40 {
  hint.no_inline()
  is_negative = a.is_sign_negative() != b.is_sign_negative()
  if not (a.is_ordinary() & b.is_ordinary()) { return div_special(is_negative, a, b) }

  // The quotient has 33 or 34 bits, so it includes the guard and round bits. The remainder gives
  // the sticky bit.
  top = a.unpack().widened_to(64)
  bottom = b.unpack()
  quotient = top.significand / bottom.significand
  is_inexact = top.significand % bottom.significand != 0
  round(is_negative, (quotient << 1) | u64(is_inexact), top.exponent - bottom.exponent - 1)
}

// The quotient, when at least one operand is zero, infinite or a NaN.
fn div_special(is_negative: Bool, a: Float40, b: Float40) -> Float40 {
  if a.is_nan() or b.is_nan() or a.binade == b.binade { return nan }
  (if a.binade < b.binade { zero } else { infinity }).negated_if(is_negative)
}

fn general_mul_add(a: Float40, b: Float40, addend: Float40) -> Float40 {
  hint.no_inline()
  if not (a.is_ordinary() & b.is_ordinary() & addend.is_ordinary()) {
    return mul_add_special(a, b, addend)
  }

  round_sum(a.is_sign_negative() != b.is_sign_negative(), exact_product(a, b), addend)
}

// The same, when at least one operand is zero, infinite or a NaN.
fn mul_add_special(a: Float40, b: Float40, addend: Float40) -> Float40 {
  // Here the product is exact, so the addition is the only rounding.
  if not (a.is_ordinary() and b.is_ordinary()) { return general_add(general_mul(a, b), addend) }

  // Here it may not be. An addition would lose the sign of a product that rounds to zero, and make
  // a NaN from one that overflows.
  if addend.is_zero() { general_mul(a, b) } else if addend.is_nan() { nan } else { addend }
}

fn general_from_int(n: Int) -> Float40 {
  require n != 0

  hint.no_inline()
  round(n < 0, u64(i128(n).abs()), 0)
}

// a + b or a - b, without a branch. It subtracts by adding the two's complement.
inline fn add_or_subtract(a: u64, b: u64, is_subtraction: Bool) -> u64 {
  flip = u64(0) -% u64(is_subtraction)
  a +% ((b ^ flip) -% flip)
}
