// Why the conversions to integers are right.

part of forty

proof fn large_number_is_whole(x: Float40) {
  spec shift = x.binade - unit_binade

  require shift > 0

  claim fits_an_int(x) == (shift <= 32 or (shift == 33 and x.significand == -hidden_bit))
  claim if shift <= 33 { value(x) == (Int(x.significand) << shift) * unit(0) }

  value_of_fields(x)
  unit_of_sum(0, shift)
  whole = Int(x.significand) << shift
  if shift > 33 { shift_of_sum(34, shift - 34) }

  prove (-(1 << 63) <= whole < 1 << 63)
    == (shift <= 32 or (shift == 33 and x.significand == -hidden_bit))
}

proof fn whole_part_is_right(n: Int, x: Float40) {
  spec shift = min(unit_binade - x.binade, 63)
  spec sign = Int(x.significand) >> 63

  require x.binade <= unit_binade, n == ((x.significand + sign) >> shift) - sign

  claim fits_an_int(x), is_whole_part(n, x)

  value_of_fields(x)
  prove n == with_sign(x.is_sign_negative(), x.magnitude() >> shift)
  if not x.is_zero() {
    shift_rounds_down(x.magnitude(), x.binade + least_exponent, unit_binade - x.binade)
  }
}

proof fn nearest_integer_is_right(n: Int, x: Float40) {
  spec word = aligned_term(x, unit_binade)
  spec miss = (word - (n << 32)).abs()

  require x.binade <= unit_binade, miss < half_step or (miss == half_step and n % 2 == 0)

  claim fits_an_int(x), is_nearest_whole(n, value(x), unit(0))

  term_is_bracketed(x, unit_binade)
}
