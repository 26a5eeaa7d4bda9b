// Lemmas about wide integers, and powers of two and ten.

part of forty

proof fn one_more_limb(limbs: [u32], count: Int) {
  require 0 <= count < limbs.size
  decreases count
  claim worth(limbs[..count + 1]) == worth(limbs[..count]) + limbs[count] * pow2(32 * count)
  claim pow2(32 * (count + 1)) == limb_base * pow2(32 * count)

  pow2_of_sum(32, 32 * count)
  pow2_is_shift(32)
  if count > 0 { one_more_limb(limbs[1..], count - 1) }
}

proof fn top_limb_counts(wide: Wide) {
  claim if wide.size > 0 { wide.value() >= pow2(32 * (wide.size - 1)) }

  if wide.size > 0 { one_more_limb(wide.limbs, wide.size - 1) }
}

proof fn table_has_powers(count: Int) {
  require 0 <= count <= 9
  claim powers_of_ten[count] == pow10(count) by { cases count }
}

// Rounding down after each of two divisions is the same as rounding down once.
proof fn floor_of_floor(
  n: Int,
  divisor: Int,
  remainder: Int,
  is_inexact: Bool,
  top: Int,
  bottom: Int,
) {
  require 0 <= remainder < divisor, is_floor(n * divisor + remainder, is_inexact, top, bottom)
  claim is_floor(n, is_inexact or remainder != 0, top, bottom * divisor)

  scaling_keeps_order(remainder, divisor, bottom)
  scaling_keeps_order(0, remainder, bottom)
}

// 1000 is under 1024 by 3 parts in 128.
proof fn tens_are_near_twos(count: Int) {
  require count >= 0
  decreases count
  claim pow10(count) <= 2 * pow2(count * 10 / 3)
  claim (128 - count) * pow2(count * 10 / 3) <= 128 * pow10(count)

  if count >= 3 {
    tens_are_near_twos(count - 3)
    pow2_of_sum(10, (count - 3) * 10 / 3)
    pow2_is_shift(10)
    prove pow10(count) == 1000 * pow10(count - 3) by { unfold pow10(count) 3 }
    prove pow2(count * 10 / 3) == 1024 * pow2((count - 3) * 10 / 3)
    mul_nonnegative(count - 3, pow2((count - 3) * 10 / 3))
  } else {
    pow2_is_shift(count * 10 / 3)
    table_has_powers(count)
  }
}

proof fn scaled_number_fits(n: Int, twos: Int, tens: Int) {
  require 0 <= n <= 1 << 42, max(twos, 0) + max(tens, 0) * 10 / 3 + 44 <= 32 * limb_count
  claim fits_wide(n * power(twos, tens))

  bits = max(twos, 0) + max(tens, 0) * 10 / 3
  tens_are_near_twos(max(tens, 0))
  pow2_of_sum(max(twos, 0), max(tens, 0) * 10 / 3)
  mul_monotonic(pow10(tens), 2 * pow2(max(tens, 0) * 10 / 3), pow2(twos))
  prove power(twos, tens) <= 2 * pow2(bits)
  product_grows(n, power(twos, tens), 1 << 42, 2 * pow2(bits))
  pow2_of_sum(44, bits)
  pow2_is_shift(44)
  pow2_grows(44 + bits, 32 * limb_count)
}

// 2^twos * 10^tens is from 2^bits to 16 times that.
proof fn size_of_power(twos: Int, tens: Int, bits: Int) {
  spec least = pow2(bits) * power(-twos, -tens)

  require -96 <= tens <= 96, bits >= 0, bits == twos + tens * 10 / 3 - 2

  claim least <= power(twos, tens) <= 16 * least

  near = tens.abs() * 10 / 3
  tens_are_near_twos(tens.abs())
  mul_monotonic(32, 128 - tens.abs(), pow2(near))
  prove pow2(near) <= 4 * pow10(tens.abs())
  prove pow2(bits + 2) == 4 * pow2(bits)
  pow2_of_sum(bits + 2, max(-twos, 0))
  if tens >= 0 {
    pow2_of_sum(max(twos, 0), near)
    prove pow2(twos) * pow2(near) == 4 * least
    mul_monotonic(pow2(near), 4 * pow10(tens), pow2(twos))
    mul_monotonic(pow10(tens), 2 * pow2(near), pow2(twos))
  } else {
    pow2_of_sum(bits + 2, near)
    prove power(twos, tens) == 4 * pow2(bits) * pow2(near), least == pow2(bits) * pow10(-tens)
    mul_monotonic(pow2(near), 4 * pow10(-tens), pow2(bits))
    mul_monotonic(pow10(-tens), 2 * pow2(near), pow2(bits))
  }
}

// Equal fractions have the same whole part.
proof fn floor_of_same_ratio(
  n: Int,
  is_inexact: Bool,
  top: Int,
  bottom: Int,
  new_top: Int,
  new_bottom: Int,
) {
  require is_floor(n, is_inexact, top, bottom), new_bottom > 0, top * new_bottom == new_top * bottom
  claim is_floor(n, is_inexact, new_top, new_bottom)

  scaling_keeps_order(n * bottom, top, new_bottom)
  scaling_keeps_order((n + 1) * bottom, top, new_bottom)
  scaling_keeps_order(n * new_bottom, new_top, bottom)
  scaling_keeps_order((n + 1) * new_bottom, new_top, bottom)
}

proof fn unit_as_ratio(twos: Int) {
  require twos >= grain_exponent
  claim unit(twos) * pow2(-twos) == unit(0) * pow2(twos)

  pow2_is_shift(twos.abs())
  unit_of_sum(min(twos, 0), twos.abs())
}
