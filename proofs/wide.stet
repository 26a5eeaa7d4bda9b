// Lemmas about wide integers, and powers of two and ten.

part of forty

proof fn one_more_limb(limbs: [u32], count: Int) {
  require 0 <= count < limbs.size
  decreases count
  claim worth(limbs[..count + 1]) == worth(limbs[..count]) + limbs[count] * pow2(32 * count)
  claim pow2(32 * (count + 1)) == limb_base * pow2(32 * count)

  pow2_of_sum(32, 32 * count)
  if count > 0 { one_more_limb(limbs[1..], count - 1) }
}

proof fn top_limb_counts(wide: Wide) {
  claim if wide.size > 0 { wide.value() >= pow2(32 * (wide.size - 1)) }

  if wide.size > 0 { one_more_limb(wide.limbs, wide.size - 1) }
}

proof fn table_has_powers(count: Int) {
  require 0 <= count <= 9
  claim powers_of_ten[count] == pow10(count)
}

// 1000 is under 1024 by 3 parts in 128.
proof fn tens_are_near_twos(count: Int) {
  require count >= 0
  decreases count
  claim pow10(count) <= 2 * pow2(count * 10 / 3)
  claim (128 - count) * pow2(count * 10 / 3) <= 128 * pow10(count)

  if count >= 3 {
    tens_are_near_twos(count - 3)
    pow2_of_sum(10, (count - 3) * 10 / 3)
    prove pow10(count) == 1000 * pow10(count - 3)
  }
}

proof fn scaled_number_fits(n: Int, twos: Int, tens: Int) {
  require 0 <= n <= 1 << 42, max(twos, 0) + max(tens, 0) * 10 / 3 + 44 <= 32 * limb_count
  claim fits_wide(n * power(twos, tens))

  bits = max(twos, 0) + max(tens, 0) * 10 / 3
  tens_are_near_twos(max(tens, 0))
  pow2_of_sum(max(twos, 0), max(tens, 0) * 10 / 3)
  pow2_of_sum(44, bits)
  pow2_grows(44 + bits, 32 * limb_count)
}

// 2^twos * 10^tens is from 2^bits to 16 times that.
proof fn size_of_power(twos: Int, tens: Int, bits: Int) {
  spec least = pow2(bits) * power(-twos, -tens)

  require -96 <= tens <= 96, bits >= 0, bits == twos + tens * 10 / 3 - 2

  claim least <= power(twos, tens) <= 16 * least

  near = tens.abs() * 10 / 3
  tens_are_near_twos(tens.abs())
  mul_monotonic(32, 128 - tens.abs(), pow2(near))
  prove pow2(near) <= 4 * pow10(tens.abs())
  prove pow2(bits + 2) == 4 * pow2(bits)
  pow2_of_sum(bits + 2, max(-twos, 0))
  if tens >= 0 {
    pow2_of_sum(max(twos, 0), near)
    prove pow2(twos) * pow2(near) == 4 * least
  } else {
    pow2_of_sum(bits + 2, near)
    prove power(twos, tens) == 4 * pow2(bits) * pow2(near), least == pow2(bits) * pow10(-tens)
  }
}

// Equal fractions have the same whole part.
proof fn floor_of_same_ratio(
  n: Int,
  is_inexact: Bool,
  top: Int,
  bottom: Int,
  new_top: Int,
  new_bottom: Int,
) {
  require is_floor(n, is_inexact, top, bottom), new_bottom > 0, top * new_bottom == new_top * bottom
  claim is_floor(n, is_inexact, new_top, new_bottom)
}

proof fn unit_as_ratio(twos: Int) {
  require twos >= grain_exponent
  claim unit(twos) * pow2(-twos) == unit(0) * pow2(twos)

  pow2_is_shift(twos.abs())
  unit_of_sum(min(twos, 0), twos.abs())
}
