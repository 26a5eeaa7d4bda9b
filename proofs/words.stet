// Why the quick paths' rounding is right.

part of forty

// What the lowest bit of a word is worth.
spec fn word_unit(binade: Int) -> Int { unit(binade + least_exponent - 32) }

// If an exact answer is known to lie between two full words, and x is the nearest number to both,
// then it's the nearest to that answer.
proof fn word_is_nearest(x: Float40, low: Int, high: Int, exact: Int) {
  spec bit = word_unit(x.binade)
  spec is_even = x.significand % 2 == 0

  require is_normal(x.binade), low * bit <= exact <= high * bit
  require 1 << 62 <= low <= high <= 1 << 63 or -(1 << 63) <= low <= high <= -(1 << 62)
  require excess(low, x) > -half_step or (excess(low, x) == -half_step and is_even)
  require excess(high, x) < half_step
    or (excess(high, x) == half_step and (is_even or exact < high * bit))

  claim is_rounded(x, exact), exact != 0

  unit_of_sum(x.binade + least_exponent - 32, 32)
  center = x.significand << 32
  scaling_keeps_order(high, center + half_step, bit)
  if low > 0 {
    nearest_in_binade(x.binade, x.significand, exact)
  } else {
    nearest_in_binade(x.binade, -x.significand, -exact)
  }
}

proof fn quick_product_is_right(x: Float40, a: Float40, b: Float40, shortfall: Int) {
  spec word = a.significand * b.significand * if shortfall == 0 { 2 } else { 4 }

  require 0 <= shortfall <= 1, x.binade == product_binade(a, b) - shortfall, is_normal(x.binade)
  require is_full(word), excess(word, x).abs() < half_step

  claim is_product(x, a, b)

  product_of_fields(a, b)
  unit_of_sum(x.binade + least_exponent - 32, 1 + shortfall)
  prove product_value(a, b) == word * word_unit(x.binade)
  word_is_nearest(x, word, word, product_value(a, b))
}

proof fn quick_integer_is_right(x: Float40, n: Int, shift: Int) {
  require 0 <= shift < 64, x.binade == unit_binade + 32 - shift
  require is_full(n << shift), is_nearest_to_word(x, n << shift)
  claim is_rounded(x, n * unit(0)), x.is_sign_negative() == (n < 0)

  unit_of_sum(-shift, shift)
  word_is_nearest(x, n << shift, n << shift, n * unit(0))
}

// Shifting a word right rounds it down.
proof fn shift_rounds_down(word: Int, exponent: Int, distance: Int) {
  spec shifted = word >> min(distance, 63)
  spec exact = word * unit(exponent)
  spec bit = unit(exponent + distance)

  require -(1 << 63) <= word < 1 << 63, exponent >= grain_exponent, distance >= 0

  claim shifted * bit <= exact < (shifted + 1) * bit
  claim if distance == 0 { exact == shifted * bit }
  claim if distance <= 32 and word % (1 << 32) == 0 { exact == shifted * bit }

  scale = 1 << distance
  unit_of_sum(exponent, distance)
  prove shifted * scale <= word < (shifted + 1) * scale
}

spec fn aligned_term(x: Float40, binade: Int) -> Int {
  (Int(x.significand) << 32) >> min(max(binade - x.binade, 0), 63)
}

// A term of a sum is rounded down as it's aligned, except that -0 becomes -1.
proof fn term_is_bracketed(x: Float40, binade: Int) {
  spec term = aligned_term(x, binade)
  spec bit = word_unit(binade)

  require x.is_finite(), binade >= x.binade, binade >= -1

  claim term * bit <= value(x) <= (term + 1) * bit
  claim if binade - x.binade <= 32 { value(x) == term * bit }

  value_of_fields(x)
  if not x.is_zero() {
    shift_rounds_down(Int(x.significand) << 32, x.binade + least_exponent - 32, binade - x.binade)
  }
}

spec fn are_aligned(terms: Aligned, a: Float40, b: Float40) -> Bool {
  terms.binade == max(a.binade, b.binade)
    and terms.left == aligned_term(a, terms.binade)
    and terms.right == aligned_term(b, terms.binade)
}

// Bits only fall off a term that's under a quarter of the last place, so the sum isn't near a tie.
proof fn quick_sum_is_right(x: Float40, a: Float40, b: Float40, terms: Aligned) {
  spec sum = terms.left + terms.right

  require are_aligned(terms, a, b), is_clear_of_ties(x, sum, terms.binade)

  claim is_sum(x, a, b)

  term_is_bracketed(a, terms.binade)
  term_is_bracketed(b, terms.binade)
  if (a.binade - b.binade).abs() <= 32 {
    word_is_nearest(x, sum, sum, value(a) + value(b))
  } else {
    prove terms.left.abs() <= 1 << 30 or terms.right.abs() <= 1 << 30
    word_is_nearest(x, sum, sum + 1, value(a) + value(b))
  }
}

proof fn shifted_sum_is_right(
  x: Float40,
  a: Float40,
  b: Float40,
  terms: Aligned,
  half: Int,
  shift: Int,
) {
  spec sum = terms.left + terms.right

  require are_aligned(terms, a, b), 0 <= shift < 64
  require is_half_of(half, sum)
  require x.binade == terms.binade + 1 - shift, is_normal(x.binade)
  require is_normalized(half << shift), is_nearest_to_word(x, half << shift)

  claim is_sum(x, a, b)

  term_is_bracketed(a, terms.binade)
  term_is_bracketed(b, terms.binade)
  exact = value(a) + value(b)
  bit = word_unit(x.binade)
  unit_of_sum(terms.binade + least_exponent - 32, 1)
  unit_of_sum(x.binade + least_exponent - 32, shift)
  if (a.binade - b.binade).abs() <= 31 {
    prove terms.left % 2 == 0, terms.right % 2 == 0
    word_is_nearest(x, half << shift, half << shift, exact)
  } else {
    prove terms.left.abs() < 1 << 31 or terms.right.abs() < 1 << 31
    prove shift == 1 or shift == 2
    low = sum * shift
    if (a.binade - b.binade).abs() == 32 {
      word_is_nearest(x, low, low, exact)
    } else {
      prove terms.left.abs() <= 1 << 30 or terms.right.abs() <= 1 << 30
      prove low * bit <= exact <= (low + shift) * bit
      word_is_nearest(x, low, low + shift, exact)
    }
  }
}

// A word that was rounded down before it was shifted left is short by less than 2^shift. That can't
// take it past a tie, which is a multiple of that as well.
proof fn shortfall_stops_at_tie(x: Float40, sum: Int, shift: Int) {
  require 0 <= shift < 32, is_normalized(sum << shift), excess(sum << shift, x) < half_step
  claim excess((sum + 1) << shift, x) <= half_step
  claim (sum + 1) << shift <= if sum > 0 { 1 << 63 } else { -(1 << 62) }
}

proof fn quick_fusion_is_right(
  x: Float40,
  a: Float40,
  b: Float40,
  addend: Float40,
  terms: Aligned,
  shift: Int,
) {
  spec product = Int(a.significand) * b.significand
  spec sum = terms.left + terms.right

  require terms.binade == max(product_binade(a, b), addend.binade)
  require terms.left == product >> min(terms.binade - product_binade(a, b), 63)
  require terms.right == (Int(addend.significand) << 31) >> min(terms.binade - addend.binade, 63)
  require 0 <= shift < 32, x.binade == terms.binade + 1 - shift, is_normal(x.binade)
  require is_normalized(sum << shift), -half_step < excess(sum << shift, x) < half_step - 8

  claim is_fused(x, a, b, addend)

  prove 1 << 60 <= product.abs() < 1 << 62
  prove a.is_finite(), b.is_finite(), addend.is_finite()
  exponent = terms.binade + least_exponent - 31
  exact = product_value(a, b) + value(addend)
  product_of_fields(a, b)
  value_of_fields(addend)
  if a.is_ordinary() and b.is_ordinary() {
    shift_rounds_down(
      product,
      product_binade(a, b) + least_exponent - 31,
      terms.binade - product_binade(a, b),
    )
  }

  if addend.is_ordinary() {
    unit_of_sum(addend.binade + least_exponent - 31, 31)
    shift_rounds_down(
      Int(addend.significand) << 31,
      addend.binade + least_exponent - 31,
      terms.binade - addend.binade,
    )
  }

  // A zero is aligned to 0 or to -1, so the sum can be short by a whole 1. But nothing cancels
  // then.
  if not (a.is_ordinary() and b.is_ordinary() and addend.is_ordinary()) {
    prove sum.abs() >= (1 << 60) - 1
    prove shift <= 3
    prove excess((sum + 1) << shift, x) < half_step
    prove sum * unit(exponent) <= exact <= (sum + 1) * unit(exponent)
  } else {
    prove sum * unit(exponent) <= exact < (sum + 1) * unit(exponent)
  }

  unit_of_sum(exponent - shift, shift)
  shortfall_stops_at_tie(x, sum, shift)
  prove (sum + 1) * unit(exponent) == ((sum + 1) << shift) * word_unit(x.binade)
  word_is_nearest(x, sum << shift, (sum + 1) << shift, exact)
}
