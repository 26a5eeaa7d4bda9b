// Why the quick paths' rounding is right.

part of forty

// What the lowest bit of a word is worth.
spec fn word_unit(binade: Int) -> Int { unit(binade + least_exponent - 32) }

// If an exact answer is known to lie between two full words, and x is the nearest number to both,
// then it's the nearest to that answer.
proof fn word_is_nearest(x: Float40, low: Int, high: Int, exact: Int) {
  spec bit = word_unit(x.binade)
  spec is_even = x.significand % 2 == 0

  require is_normal(x.binade), low * bit <= exact <= high * bit
  require 1 << 62 <= low <= high <= 1 << 63 or -(1 << 63) <= low <= high <= -(1 << 62)
  require excess(low, x) > -half_step or (excess(low, x) == -half_step and is_even)
  require excess(high, x) < half_step
    or (excess(high, x) == half_step and (is_even or exact < high * bit))

  claim is_rounded(x, exact)

  unit_of_sum(x.binade + least_exponent - 32, 32)
  center = x.significand << 32
  scaling_keeps_order(center - half_step, low, bit)
  scaling_keeps_order(high, center + half_step, bit)
  if low > 0 {
    scaling_keeps_order(1 << 62, low, bit)
    scaling_keeps_order(high, 1 << 63, bit)
    nearest_in_binade(x.binade, x.significand, exact)
  } else {
    scaling_keeps_order(-(1 << 63), low, bit)
    scaling_keeps_order(high, -(1 << 62), bit)
    nearest_in_binade(x.binade, -x.significand, -exact)
  }

  unfold is_rounded(x, exact)
}

proof fn quick_product_is_right(x: Float40, a: Float40, b: Float40, shortfall: Int) {
  spec word = a.significand * b.significand * if shortfall == 0 { 2 } else { 4 }

  require 0 <= shortfall <= 1, x.binade == product_binade(a, b) - shortfall, is_normal(x.binade)
  require is_full(word), excess(word, x).abs() < half_step

  claim is_product(x, a, b)

  prove a.is_ordinary(), b.is_ordinary()
  product_of_fields(a, b)
  unit_of_sum(x.binade + least_exponent - 32, 1 + shortfall)
  prove product_value(a, b) == word * word_unit(x.binade) by { cases shortfall == 0 }
  word_is_nearest(x, word, word, product_value(a, b))
}

proof fn quick_integer_is_right(x: Float40, n: Int, shift: Int) {
  require 0 <= shift < 64, x.binade == unit_binade + 32 - shift
  require is_full(n << shift), is_nearest_to_word(x, n << shift)
  claim is_rounded(x, n * unit(0)), x.is_sign_negative() == (n < 0)

  unit_of_sum(-shift, shift)
  word_is_nearest(x, n << shift, n << shift, n * unit(0))
}
