// The right answer to each operation, for any operands. Each operation claims to give it.

part of forty

spec fn is_sum(x: Float40, a: Float40, b: Float40) -> Bool {
  if a.is_nan() or b.is_nan() or (a.is_infinite() and b == a.neg()) { return x == nan }
  if a.is_infinite() { return x == a }
  if b.is_infinite() { return x == b }
  is_rounded_sum(x, value(a) + value(b), a.is_sign_negative() and b.is_sign_negative())
}

// A sum that's exactly zero is +0, unless both of its terms are -0.
spec fn is_rounded_sum(x: Float40, exact: Int, are_both_negative: Bool) -> Bool {
  is_rounded(x, exact) and (exact != 0 or x.is_sign_negative() == are_both_negative)
}

spec fn is_product(x: Float40, a: Float40, b: Float40) -> Bool {
  is_negative = a.is_sign_negative() != b.is_sign_negative()
  if a.is_nan() or b.is_nan() { return x == nan }
  if a.is_infinite() or b.is_infinite() {
    return x == if a.is_zero() or b.is_zero() { nan } else { infinity.negated_if(is_negative) }
  }

  is_rounded(x, product_value(a, b)) and x.is_sign_negative() == is_negative
}

spec fn is_quotient(x: Float40, a: Float40, b: Float40) -> Bool {
  is_negative = a.is_sign_negative() != b.is_sign_negative()
  if a.is_nan() or b.is_nan() { return x == nan }
  if (a.is_zero() and b.is_zero()) or (a.is_infinite() and b.is_infinite()) { return x == nan }
  if a.is_infinite() or b.is_zero() { return x == infinity.negated_if(is_negative) }
  if a.is_zero() or b.is_infinite() { return x == zero.negated_if(is_negative) }
  is_nearest_ratio(x.unsigned_bits(), value(a).abs() * unit(0), value(b).abs())
    and x.is_sign_negative() == is_negative
}

spec fn is_fused(x: Float40, a: Float40, b: Float40, addend: Float40) -> Bool {
  is_negative = a.is_sign_negative() != b.is_sign_negative()
  if a.is_nan() or b.is_nan() or addend.is_nan() { return x == nan }
  if a.is_infinite() or b.is_infinite() {
    product = infinity.negated_if(is_negative)
    return x == if a.is_zero() or b.is_zero() or addend == product.neg() { nan } else { product }
  }

  if addend.is_infinite() { return x == addend }
  is_rounded_sum(x, product_value(a, b) + value(addend), is_negative and addend.is_sign_negative())
}

spec fn is_root(x: Float40, a: Float40) -> Bool {
  if a.is_zero() or a == infinity { return x == a }
  if a.is_nan() or a.is_sign_negative() { return x == nan }
  is_nearest_root(x.unsigned_bits(), value(a) * unit(0)) and not x.is_sign_negative()
}

// Numbers near the limits are whole, so it makes no difference how they'd be rounded.
spec fn fits_an_int(x: Float40) -> Bool {
  x.is_finite() and -(1 << 63) * unit(0) <= value(x) < (1 << 63) * unit(0)
}

spec fn is_whole_part(n: Int, x: Float40) -> Bool {
  0 <= with_sign(x.is_sign_negative(), value(x) - n * unit(0)) < unit(0)
}

// It's the rounded count that has to fit. A tie at either end goes to 2^63 or -2^63, which are
// even.
spec fn has_a_count(x: Float40, scale: Int) -> Bool {
  x.is_finite() and -((1 << 64) + 1) * unit(0) <= 2 * value(x) * scale < ((1 << 64) - 1) * unit(0)
}

// The division takes it from square grains back to grains, and loses nothing.
internal spec fn product_value(a: Float40, b: Float40) -> Int {
  opaque

  (value(a) * value(b)) / (1 << -grain_exponent)
}

// Horner's rule, as far as the first few coefficients.
internal spec fn horner_sum(
  leading: Float40,
  coefficients: [Float40],
  count: Int,
  x: Float40,
) -> Float40 {
  opaque

  require 0 <= count <= coefficients.size
  decreases count

  if count == 0 { return leading }
  horner_sum(leading, coefficients, count - 1, x).mul_add(x, coefficients[count - 1])
}
