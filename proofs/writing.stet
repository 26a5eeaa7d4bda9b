// Why the texts that are written mean what they should, and fit their space.

part of forty

proof fn size_with_places(n: Int, places: Int, count: Int) {
  require 0 <= n < pow10(count), 0 <= places < count
  decreases count
  claim with_places(n, places).size <= count + min(places, 1)

  if count > 1 { size_with_places(n / 10, max(places - 1, 0), count - 1) }
}

proof fn plain_text_fits(digits: Int, count: Int, zeros: Int, places: Int) {
  require 0 <= digits < pow10(count),
    digits < 1 << 42,
    count >= 0,
    zeros >= 0,
    count + zeros <= 15,
    0 <= places < 15
  claim fits_wide(digits * pow10(zeros)), with_places(digits * pow10(zeros), places).size <= 16

  scaled_number_fits(digits, 0, zeros)
  scaling_keeps_order(digits, pow10(count), pow10(zeros))
  pow10_of_sum(count, zeros)
  size_with_places(digits * pow10(zeros), places, 15)
}

internal proof fn parts_with_places(n: Int, places: Int) {
  spec text = with_places(n, places)
  spec point = text.size - places - min(places, 1)

  require n >= 0, places >= 0
  decreases n + places

  claim point > 0
  claim every i in 0..text.size {
    if i == point { text[i] == '.' } else { '0' <= text[i] <= '9' }
  }

  claim value_of_digits(text[..point] + text[text.size - places..], 10) == n

  if places > 0 or n >= 10 {
    fewer = max(places - 1, 0)
    parts_with_places(n / 10, fewer)
  }
}

spec fn exponent_text(exponent: Int) -> [u8] {
  ['e'] + minus_if(exponent < 0) + with_places(exponent.abs(), 0)
}

proof fn text_is_spelled(is_negative: Bool, n: Int, places: Int, ending: [u8], exponent: Int) {
  spec body = with_places(n, places) + ending

  require n >= 0,
    places >= 0,
    (ending.size == 0 and exponent == 0) or ending == exponent_text(exponent)

  claim spells(minus_if(is_negative) + body, is_negative, n, exponent - places)

  number = with_places(n, places)
  point = number.size - places - min(places, 1)
  parts_with_places(n, places)
  prove unsigned(minus_if(is_negative) + body) == body,
    is_minus(minus_if(is_negative) + body) == is_negative
  prove mark_in(body) == number.size
  prove places == 0 or body[point] == '.'
  if ending.size > 0 {
    parts_with_places(exponent.abs(), 0)
    prove unsigned(ending[1..]) == with_places(exponent.abs(), 0),
      is_minus(ending[1..]) == (exponent < 0)
  }
}

// The bit below a count is its guard bit.
proof fn count_is_nearest(x: Float40, places: Int, halves: Int, is_inexact: Bool, count: Int) {
  spec twos = x.binade + least_exponent + 1

  require x.is_ordinary(), places >= 0, halves >= 0
  require is_floor(halves, is_inexact, x.magnitude() * power(twos, places), power(-twos, -places))
  require count == halves / 2 + Int(halves % 2 == 1 and (is_inexact or halves / 2 % 2 == 1))

  claim is_nearest_whole(count, value(x).abs() * pow10(places), unit(0))

  value_of_fields(x)
  unit_of_sum(twos - 1, 1)
  unit_as_ratio(twos)
  twice = x.magnitude() * unit(twos) * pow10(places)
  floor_of_same_ratio(
    halves,
    is_inexact,
    x.magnitude() * power(twos, places),
    pow2(-twos),
    twice,
    unit(0),
  )
}

proof fn count_has_378_digits(x: Float40, places: Places, count: Int) {
  require x.is_finite(), is_nearest_whole(count, value(x).abs() * pow10(places), unit(0))
  claim count < pow10(378), fits_wide(count)

  values_are_in_order(x.unsigned_bits(), infinity_bits)
  prove value(x).abs() <= 1 << 1056, unit(0) == 1 << 800
  pow10_grows(places, 300)
  product_grows(value(x).abs(), pow10(places), 1 << 1056, pow10(300))
  pow10_of_sum(78, 300)
  mul_monotonic(1 << 257, pow10(78), pow10(300))
  tens_are_near_twos(378)
}
