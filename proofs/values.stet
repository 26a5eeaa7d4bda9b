// Lemmas about the values of encodings.

part of forty

proof fn unit_of_sum(exponent: Int, places: Int) {
  require exponent >= grain_exponent, places >= 0
  claim unit(exponent + places) == (1 << places) * unit(exponent)
}

// The encodings of a binade are evenly spaced, up to and including the first of the next one.
proof fn binade_is_even(binade: Int, steps: Int) {
  require binade >= 0, 0 <= steps <= 2 * hidden_bit, binade == 0 or steps >= hidden_bit
  claim value_at(binade * hidden_bit + steps) == steps * unit(binade + least_exponent)
}

proof fn next_value_is_larger(code: Int) {
  require code >= 0
  claim 0 <= value_at(code) < value_at(code + 1)

  binade = max(code / hidden_bit - 1, 0)
  binade_is_even(binade, code - binade * hidden_bit + 1)
}

internal proof fn values_are_in_order(low: Int, high: Int) {
  require 0 <= low <= high
  decreases high - low
  claim 0 <= value_at(low) <= value_at(high), low == high or value_at(low) < value_at(high)

  next_value_is_larger(low)
  if low < high { values_are_in_order(low + 1, high) }
}

// To round an answer, it's enough to round it to a whole number of steps in its own binade.
proof fn nearest_in_binade(binade: Int, steps: Int, size: Int) {
  spec step = unit(binade + least_exponent)
  spec miss = 2 * (size - steps * step).abs()

  require binade >= 0, 0 <= steps <= 2 * hidden_bit, 0 <= size <= 2 * hidden_bit * step
  require binade == 0 or (steps >= hidden_bit and size >= hidden_bit * step)
  require miss < step or (miss == step and steps % 2 == 0)

  claim is_nearest(min(binade * hidden_bit + steps, infinity_bits), size)

  code = binade * hidden_bit + steps
  binade_is_even(binade, steps)
  if steps < 2 * hidden_bit {
    binade_is_even(binade, steps + 1)
  } else {
    next_value_is_larger(code)
  }

  if code > infinity_bits {
    values_are_in_order(infinity_bits - 1, code - 1)
    values_are_in_order(infinity_bits, code)
  }
}

proof fn unit_of_product(a: Int, b: Int) {
  require a >= grain_exponent, b >= grain_exponent, a + b >= grain_exponent
  claim unit(a) * unit(b) == unit(a + b) * (1 << -grain_exponent)

  unit_of_sum(a + b, -grain_exponent)
}

proof fn value_of_fields(x: Float40) {
  claim if x.is_ordinary() { value(x) == x.significand * unit(x.binade + least_exponent) }
  claim if x.is_zero() { value(x) == 0 }

  if is_normal(x.binade) {
    binade_is_even(x.binade, x.magnitude())
  } else if x.is_subnormal() {
    unit_of_sum(x.binade + least_exponent, -x.binade)
    prove x.unsigned_bits() * (1 << -x.binade) == x.magnitude()
  }
}

internal proof fn product_of_fields(a: Float40, b: Float40) {
  spec exponent = a.binade + b.binade + 2 * least_exponent

  require a.is_finite(), b.is_finite()

  claim product_value(a, b)
    == if a.is_zero() or b.is_zero() { 0 } else { a.significand * b.significand * unit(exponent) }
  claim product_value(a, b) * (1 << -grain_exponent) == value(a) * value(b)

  value_of_fields(a)
  value_of_fields(b)
  if a.is_ordinary() and b.is_ordinary() {
    unit_of_product(a.binade + least_exponent, b.binade + least_exponent)
  }
}

// A finite number needs no rounding.
proof fn number_is_rounded(x: Float40) {
  require x.is_finite()
  claim is_rounded(x, value(x))

  next_value_is_larger(x.unsigned_bits())
}
