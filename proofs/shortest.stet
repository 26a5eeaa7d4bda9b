// Why the shortest form reads back.

part of forty

// The encoding is this many steps into its binade, and its boundaries are counted in quarter steps.
proof fn boundaries_in_quarters(code: Int, binade: Int, below: Int, above: Int) {
  spec quarter = unit(binade + least_exponent - 2)
  spec steps = code - binade * hidden_bit

  require code > 0, binade == max(code / hidden_bit - 1, 0), above == 4 * steps + 2
  require below == 4 * steps - if binade > 0 and steps == hidden_bit { 1 } else { 2 }

  claim boundary(code - 1) == 2 * below * quarter, boundary(code) == 2 * above * quarter

  unit_of_sum(binade + least_exponent - 2, 2)
  binade_is_even(binade, steps)
  binade_is_even(binade, steps + 1)

  // Below a power of two, the neighbor is the last number of the binade before.
  if binade > 0 and steps == hidden_bit { binade_is_even(binade - 1, 2 * hidden_bit - 1) }
}

proof fn scaled_number_is_a_word(n: Int, twos: Int, tens: Int) {
  spec bottom = power(-twos, -tens)

  require 0 < n <= 1 << 34, is_fine_enough(twos, tens)

  claim n * bottom <= n * power(twos, tens) < (1 << 49) * bottom, fits_wide(n * power(twos, tens))

  bits = twos + tens * 10 / 3 - 2
  size_of_power(twos, tens, bits)
  pow2_is_shift(bits)
  mul_monotonic(1, pow2(bits), bottom)
  scaled_number_fits(n, twos, tens)
}

// Scaling keeps the boundaries apart, by at least 3 and by at least 1 part in 2^31.
proof fn boundaries_stay_apart(low: Int, high: Int, below: Int, above: Int, twos: Int, tens: Int) {
  require is_fine_enough(twos, tens), 0 < below <= above - 3, above <= (above - below) << 31
  require is_sticky_scaled(low, below, twos, tens), is_sticky_scaled(high, above, twos, tens)
  claim high / 2 - low / 2 >= 3, high / 2 + 1 <= (high / 2 + 1 - low / 2) * (1 << 31)

  scaled_number_is_a_word(1, twos, tens)
}

// A decimal compares with a boundary as it does with the boundary's sticky word.
proof fn word_compares_exactly(digits: Int, word: Int, n: Int, twos: Int, tens: Int) {
  spec lead = digits * pow10(-tens) * unit(0) - n * unit(twos) * pow10(tens)

  require twos >= grain_exponent, is_sticky_scaled(word, n, twos, tens)

  claim (lead > 0) == (2 * digits > word), (lead == 0) == (2 * digits == word)

  top = n * unit(twos) * pow10(tens)
  bottom = pow10(-tens) * unit(0)
  unit_as_ratio(twos)
  floor_of_same_ratio(
    word / 2,
    word % 2 == 1,
    n * power(twos, tens),
    power(-twos, -tens),
    top,
    bottom,
  )
  scaling_keeps_order(digits, word / 2, bottom)
}

proof fn zeros_become_an_exponent(code: Int, digits: Int, count: Int, tens: Int) {
  require count >= 0
  claim is_nearest_decimal(code, digits * pow10(count), tens)
      == is_nearest_decimal(code, digits, tens + count) by {
    unfold is_nearest_decimal(code, digits * pow10(count), tens) 2
  }

  zeros_keep_order(boundary(code - 1), digits * unit(0), count, tens)
  zeros_keep_order(boundary(code), digits * unit(0), count, tens)
}

proof fn zeros_keep_order(limit: Int, size: Int, count: Int, tens: Int) {
  spec before = 2 * size * pow10(count) * pow10(tens) - limit * pow10(-tens)
  spec after = 2 * size * pow10(tens + count) - limit * pow10(-tens - count)

  require count >= 0

  claim (before > 0) == (after > 0), (before == 0) == (after == 0)

  point_moves(tens, count)
}

proof fn candidate_reads_back(
  code: Int,
  digits: Int,
  low: Int,
  high: Int,
  below: Int,
  above: Int,
  twos: Int,
  tens: Int,
) {
  require 0 < code < infinity_bits, twos >= grain_exponent
  require boundary(code - 1) == 2 * below * unit(twos), boundary(code) == 2 * above * unit(twos)
  require is_sticky_scaled(low, below, twos, tens), is_sticky_scaled(high, above, twos, tens)
  require low + code % 2 <= 2 * digits <= high - code % 2
  claim is_nearest_decimal(code, digits, -tens)

  word_compares_exactly(digits, low, below, twos, tens)
  word_compares_exactly(digits, high, above, twos, tens)
}

internal proof fn text_reads_back(text: [u8], x: Float40) {
  require is_text_for(text, x), text.size <= max_decimal_size
  claim from_decimal(text) is some(back)
    and back.bits() == if x.is_nan() { nan.bits() } else { x.bits() }

  body = unsigned(text)
  if not x.is_finite() {
    prove body == if x.is_nan() { "nan" } else { "inf" }
    prove point_in(body) > 0, whole_of(body)[0] == body[0]
    prove not is_numeral(body)
  } else if from_decimal(text) is some(back) {
    only_one_is_nearest(x.unsigned_bits(), back.unsigned_bits(), digits_of(body), tens_of(body))
  }
}
