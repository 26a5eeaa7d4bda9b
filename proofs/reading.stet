// Why reading is right.

part of forty

proof fn size_of_digits(digits: [u8]) {
  require are_digits(digits)
  decreases digits.size
  claim value_of_digits(digits, 10) < pow10(digits.size)
  claim (value_of_digits(digits, 10) == 0) == every c in digits { c == '0' }
  claim if digits.size > 0 and digits[0] != '0' {
    10 * value_of_digits(digits, 10) >= pow10(digits.size)
  }

  if digits.size > 0 { size_of_digits(digits[..digits.size - 1]) }
}

proof fn digits_split(digits: [u8], at: Int) {
  require 0 <= at <= digits.size
  decreases digits.size
  claim value_of_digits(digits, 10)
    == value_of_digits(digits[..at], 10) * pow10(digits.size - at)
      + value_of_digits(digits[at..], 10)

  if at < digits.size { digits_split(digits[..digits.size - 1], at) }
}

proof fn zeros_add_nothing(digits: [u8], count: Int) {
  require 0 <= count <= digits.size, every i in 0..count { digits[i] == '0' }
  claim value_of_digits(digits, 10) == value_of_digits(digits[count..], 10)

  size_of_digits(digits[..count])
}

// Moving the point by this many places multiplies by a power of ten.
proof fn point_moves(tens: Int, count: Int) {
  require count >= 0
  claim pow10(count) * pow10(tens) * pow10(-tens - count) == pow10(tens + count) * pow10(-tens)

  if tens >= 0 {
    pow10_of_sum(count, tens)
  } else if tens + count >= 0 {
    pow10_of_sum(tens + count, -tens)
  } else {
    pow10_of_sum(count, -tens - count)
  }
}

proof fn huge_decimal_overflows(digits: Int, count: Int, tens: Int) {
  require count >= 0, 10 * digits >= pow10(count), count + tens > 78
  claim is_nearest_decimal(infinity_bits, digits, tens)

  point_moves(tens, count)
  pow10_grows(79, count + tens)
  prove pow10(78) > 1 << 256  // This is why 78 is the limit.
  mul_monotonic(pow10(count), 10 * digits, pow10(tens))
  mul_monotonic(10 << 256, pow10(count + tens), pow10(-tens))
  prove digits * pow10(tens) >= (1 << 256) * pow10(-tens)
  prove unit(0) == 1 << 800, boundary(infinity_bits - 1) < 1 << 1057
}

proof fn tiny_decimal_underflows(digits: Int, count: Int, tens: Int) {
  require count >= 0, 0 <= digits < pow10(count), count == 0 or count + tens <= -86
  claim is_nearest_decimal(0, digits, tens)

  if count > 0 {
    pow10_of_sum(count, 86)
    prove pow10(86) > 1 << 285  // Half of the smallest number is 2^-285.
    mul_monotonic(1 << 285, pow10(86), pow10(count))
  }

  prove digits * pow10(tens) * (1 << 285) < pow10(-tens)
  prove unit(0) == 1 << 800, boundary(0) == 1 << 516
}

proof fn scaled_digits_fill_a_word(digits: Int, count: Int, twos: Int, tens: Int) {
  spec bottom = power(-twos, -tens)

  require count >= 0, digits < pow10(count) <= 10 * digits
  require -96 <= count + tens <= 96, twos == 40 - (count + tens) * 10 / 3

  claim (1 << 34) * bottom <= digits * power(twos, tens) < (1 << 42) * bottom

  order = count + tens
  limit = pow10(count) * power(twos, tens)
  size_of_power(twos, order, 38)
  point_moves(tens, count)
  prove limit * pow10(-order) == power(twos, order) * pow10(-tens)
  prove bottom * pow10(-order) == power(-twos, -order) * pow10(-tens)
  mul_monotonic((1 << 38) * power(-twos, -order), power(twos, order), pow10(-tens))
  mul_monotonic(power(twos, order), (1 << 42) * power(-twos, -order), pow10(-tens))
}

proof fn floor_is_between(n: Int, is_inexact: Bool, top: Int, bottom: Int, low: Int, high: Int) {
  require is_floor(n, is_inexact, top, bottom), low * bottom <= top < high * bottom
  claim low <= n < high
}

proof fn ten_is_twice_five(count: Int) {
  decreases max(count, 0)
  claim pow10(count) == pow2(count) * Int(5).power(count)

  if count > 0 { ten_is_twice_five(count - 1) }
}

// If digits were dropped, then scaling the rest was just a division by a whole number. So those
// that were dropped only add to its remainder.
proof fn dropped_digits_are_sticky(
  n: Int,
  is_inexact: Bool,
  kept: Int,
  dropped: Int,
  count: Int,
  twos: Int,
  tens: Int,
) {
  spec digits = kept * pow10(count) + dropped

  require count >= 0, 0 <= dropped < pow10(count), count == 0 or tens == -max(twos, 0)
  require is_floor(n, is_inexact, kept * power(twos, tens), power(-twos, -tens))

  claim is_floor(
    n,
    is_inexact or dropped != 0,
    digits * power(twos, tens - count),
    power(-twos, count - tens),
  )

  if count > 0 {
    divisor = pow2(-twos) * Int(5).power(twos)
    ten_is_twice_five(twos)
    prove pow10(-tens) == pow10(twos)
    prove power(twos, tens) == pow2(twos), power(twos, tens - count) == pow2(twos)
    floor_of_same_ratio(n, is_inexact, kept * pow2(twos), divisor * pow2(twos), kept, divisor)
    pow10_of_sum(count, -tens)
    floor_of_same_ratio(
      n,
      is_inexact or dropped != 0,
      digits,
      pow10(count) * divisor,
      digits * pow2(twos),
      power(-twos, count - tens),
    )
  }
}

proof fn sticky_decimal_is_enough(
  code: Int,
  n: Int,
  is_inexact: Bool,
  digits: Int,
  twos: Int,
  tens: Int,
) {
  spec word = 2 * n + Int(is_inexact)

  require twos < 400, n >= 1 << 34, is_nearest(code, word * unit(-twos - 1))
  require is_floor(n, is_inexact, digits * power(twos, tens), power(-twos, -tens))

  claim is_nearest_decimal(code, digits, tens)

  top = digits * pow10(tens) * unit(0)
  unit_as_ratio(-twos)
  unit_of_sum(-twos - 1, 1)
  floor_of_same_ratio(
    n,
    is_inexact,
    digits * power(twos, tens),
    power(-twos, -tens),
    top,
    unit(-twos) * pow10(-tens),
  )
  sticky_ratio_is_enough(code, word, -twos - 1, top, pow10(-tens))
}

proof fn only_one_is_nearest(a: Int, b: Int, digits: Int, tens: Int) {
  require is_nearest_decimal(a, digits, tens), is_nearest_decimal(b, digits, tens)
  claim a == b

  low = min(a, b)
  high = max(a, b)
  if low < high {
    values_are_in_order(low, high - 1)
    values_are_in_order(low + 1, high)
    scaling_keeps_order(boundary(low), boundary(high - 1), pow10(-tens))
  }
}

proof fn limit_changes_nothing(code: Int, numeral: Numeral, exponent: Int) {
  spec digits = value_of_digits(numeral.digits(), 10)
  spec tens = exponent - numeral.fraction.size
  spec limited_tens = limited(exponent) - numeral.fraction.size

  require is_nearest_decimal(code, digits, limited_tens)

  claim is_nearest_decimal(code, digits, tens)

  size_of_digits(numeral.digits())
  if exponent > decisive_exponent and digits > 0 {
    huge_decimal_overflows(digits, 0, tens)
    huge_decimal_overflows(digits, 0, limited_tens)
    only_one_is_nearest(code, infinity_bits, digits, limited_tens)
  } else if tens != limited_tens {
    count = if digits == 0 { 0 } else { numeral.digits().size }
    tiny_decimal_underflows(digits, count, tens)
    tiny_decimal_underflows(digits, count, limited_tens)
    only_one_is_nearest(code, 0, digits, limited_tens)
  }
}
