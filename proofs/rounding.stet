// Why the general code's rounding is right.

part of forty

proof fn sticky_shift_stands_for(word: u64, exponent: Int, distance: Int) {
  require exponent >= grain_exponent, 0 <= distance <= Int.max_value()
  claim stands_for(shift_sticky(word, distance), exponent + distance, word * unit(exponent))

  shifted = Int(shift_sticky(word, distance))
  scale = 1 << distance
  unit_of_sum(exponent, distance)
  if distance < 64 {
    down = Int(word >> distance)
    prove shifted == if down * scale == word or down % 2 == 1 { down } else { down + 1 }
  } else {
    prove word < scale, shifted == min(word, 1)
  }
}

// The guard, round and sticky bits decide as the exact answer would.
proof fn word_is_rounded(word: Int, binade: Int, steps: Int, size: Int) {
  spec miss = (word - (steps << 33)).abs()

  require 0 <= word < 1 << 64, binade > 0 and word >= 1 << 63 or binade == 0
  require stands_for(word, binade + least_exponent - 33, size)
  require miss < 1 << 32 or (miss == 1 << 32 and steps % 2 == 0)

  claim is_nearest(min(binade * hidden_bit + steps, infinity_bits), size)

  unit_of_sum(binade + least_exponent - 33, 33)
  nearest_in_binade(binade, steps, size)
}

// Once a word has 33 bits, every boundary that's near it is at an even word.
proof fn no_boundary_is_near(code: Int, word: Int, exponent: Int) {
  spec bit = unit(exponent)

  require code >= 0, word >= 1 << 32, word % 2 == 1, exponent >= grain_exponent

  claim boundary(code) <= 2 * (word - 1) * bit or boundary(code) >= 2 * (word + 1) * bit

  binade = max(code / hidden_bit - 1, 0)
  steps = code - binade * hidden_bit
  places = binade + least_exponent - exponent
  binade_is_even(binade, steps)
  binade_is_even(binade, steps + 1)
  if places >= 2 {
    unit_of_sum(exponent, places)
    quarter = (2 * steps + 1) * (1 << (places - 2))
    scaling_keeps_order(2 * quarter, word + 1, bit)
  }
}

// So rounding a word that ends in a sticky bit is as good as rounding the exact answer.
proof fn sticky_bit_is_enough(x: Float40, is_negative: Bool, word: Int, exponent: Int, size: Int) {
  require exponent >= grain_exponent, stands_for(word, exponent, size)
  require word >= 1 << 32 or size == word * unit(exponent)
  require is_rounded(x, with_sign(is_negative, word * unit(exponent)))
  claim is_rounded(x, with_sign(is_negative, size))

  if size != word * unit(exponent) {
    code = x.unsigned_bits()
    no_boundary_is_near(code, word, exponent)
    if code > 0 { no_boundary_is_near(code - 1, word, exponent) }
  }
}

// Only the smaller term loses bits, and then too little cancels to bring its sticky bit near the
// guard bit.
proof fn sum_stands_for(larger: Scaled, smaller: Scaled, is_subtraction: Bool) {
  spec shifted = shift_sticky(smaller.significand, larger.exponent - smaller.exponent)
  spec total = (larger.significand + with_sign(is_subtraction, shifted)).abs()
  spec exact = larger.value() + with_sign(is_subtraction, smaller.value())

  require are_ready_to_add(larger, smaller), larger.exponent >= smaller.exponent

  claim stands_for(total, larger.exponent, exact.abs())
  claim total >= 1 << 32 or exact.abs() == total * unit(larger.exponent)
  claim (exact < 0) == (is_subtraction and shifted > larger.significand),
    (exact == 0) == (total == 0)

  gap = larger.exponent - smaller.exponent
  bit = unit(larger.exponent)
  sticky_shift_stands_for(smaller.significand, smaller.exponent, gap)
  signed = larger.significand + with_sign(is_subtraction, shifted)
  if gap <= 1 {
    unit_of_sum(smaller.exponent, gap)
    prove smaller.value() == shifted * bit
  } else {
    prove shifted <= 1 << 61
    prove total == signed, total >= 1 << 32
  }
}

proof fn encoded_value(x: Float40) {
  require x.is_ordinary()
  claim with_sign(x.is_sign_negative(), x.as_encoded().value()) == value(x)

  encoded = x.as_encoded()
  unit_of_sum(encoded.exponent, 32)
  binade_is_even(encoded.exponent - least_exponent + 32, encoded.significand >> 32)
}

proof fn widening_keeps_value(narrow: Scaled, wide: Scaled) {
  require grain_exponent <= wide.exponent <= narrow.exponent < wide.exponent + 64
  require wide.significand == narrow.significand << (narrow.exponent - wide.exponent)
  require narrow.significand < 1 << 62 <= wide.significand
  claim wide.value() == narrow.value(), wide.significand % 2 == 0

  unit_of_sum(wide.exponent, narrow.exponent - wide.exponent)
}

proof fn unpacked_values(a: Float40, b: Float40) {
  spec is_negative = a.is_sign_negative() != b.is_sign_negative()

  require a.is_ordinary(), b.is_ordinary()

  claim product_value(a, b) == with_sign(is_negative, exact_product(a, b).value())
  claim exact_product(a, b).value() > 0

  product_of_fields(a, b)
}
