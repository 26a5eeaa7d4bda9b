// Why the general code's rounding is right.

part of forty

proof fn sticky_shift_stands_for(word: u64, exponent: Int, distance: Int) {
  require exponent >= grain_exponent, distance >= 0
  claim stands_for(shift_sticky(word, distance), exponent + distance, word * unit(exponent))

  shifted = Int(shift_sticky(word, distance))
  scale = 1 << distance
  unit_of_sum(exponent, distance)
  if distance < 64 {
    down = Int(word >> distance)
    prove down * scale <= word < (down + 1) * scale
    prove shifted == if down * scale == word or down % 2 == 1 { down } else { down + 1 }
  } else {
    shift_of_sum(64, distance - 64)
    prove word < scale, shifted == min(word, 1)
  }

  scaling_keeps_order((shifted - 1) * scale, word, unit(exponent))
  scaling_keeps_order(word, (shifted + 1) * scale, unit(exponent))
  scaling_keeps_order(word, shifted * scale, unit(exponent))
}

// The guard, round and sticky bits decide as the exact answer would.
proof fn word_is_rounded(word: Int, binade: Int, steps: Int, size: Int) {
  spec miss = (word - (steps << 33)).abs()

  require 0 <= word < 1 << 64, binade > 0 and word >= 1 << 63 or binade == 0
  require stands_for(word, binade + least_exponent - 33, size)
  require miss < 1 << 32 or (miss == 1 << 32 and steps % 2 == 0)

  claim is_nearest(min(binade * hidden_bit + steps, infinity_bits), size)

  bit = unit(binade + least_exponent - 33)
  unit_of_sum(binade + least_exponent - 33, 33)
  nearest_in_binade(binade, steps, size)
}
