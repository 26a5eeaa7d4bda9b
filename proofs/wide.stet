// Lemmas about wide integers, and powers of two and ten.

part of forty

proof fn one_more_limb(limbs: [u32], count: Int) {
  require 0 <= count < limbs.size
  decreases count
  claim worth(limbs[..count + 1]) == worth(limbs[..count]) + limbs[count] * pow2(32 * count)
  claim pow2(32 * (count + 1)) == limb_base * pow2(32 * count)

  pow2_of_sum(32, 32 * count)
  pow2_is_shift(32)
  if count > 0 { one_more_limb(limbs[1..], count - 1) }
}

proof fn top_limb_counts(wide: Wide) {
  claim if wide.size > 0 { wide.value() >= pow2(32 * (wide.size - 1)) }

  if wide.size > 0 { one_more_limb(wide.limbs, wide.size - 1) }
}

proof fn table_has_powers(count: Int) {
  require 0 <= count <= 9
  claim powers_of_ten[count] == pow10(count) by { cases count }
}

// Rounding down after each of two divisions is the same as rounding down once.
proof fn floor_of_floor(
  n: Int,
  divisor: Int,
  remainder: Int,
  is_inexact: Bool,
  top: Int,
  bottom: Int,
) {
  require 0 <= remainder < divisor, is_floor(n * divisor + remainder, is_inexact, top, bottom)
  claim is_floor(n, is_inexact or remainder != 0, top, bottom * divisor)

  scaling_keeps_order(remainder, divisor, bottom)
  scaling_keeps_order(0, remainder, bottom)
}
