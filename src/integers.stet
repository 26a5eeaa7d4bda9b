// Conversion to and from 64-bit integers.

part of forty

// The binade in which a significand counts ones. Above it, every number is an integer.
const unit_binade = -least_exponent

// The nearest number to n, with ties to even. It's exact from -2^31 to 2^31.
pub inline fn from_int(n: Int) -> Float40 {
  claim is_rounded(result, n * unit(0)), result.is_sign_negative() == (n < 0)

  // An integer of up to 31 bits needs no rounding.
  zeros = u64(i128(n).abs()).leading_zeros()
  if 33 <= zeros < 64 {
    significand = (n <<% (zeros - 1)) >> 32
    prove hidden_bit <= significand or -2 * hidden_bit < significand <= -hidden_bit by bits
    answer = Float40 { significand: i32(significand), binade: i32(unit_binade + 33 - zeros) }
    prove significand << 32 == n << (zeros - 1)
    proof quick_integer_is_right(answer, n, zeros - 1)
    return answer
  }

  if n == 0 { return zero }
  shift = spare_sign_bits(n)
  if round_to_even(n <<% shift, unit_binade + 32 - shift) is some(answer) {
    proof quick_integer_is_right(answer, n, shift)
    return answer
  }

  general_from_int(n)
}

// Drops the fraction, so -2.9 gives -2. It's none for a NaN, or if the answer doesn't fit an Int.
pub inline fn Float40.to_int(self) -> Int? {
  claim (result is not none) == fits_an_int(self)
  claim if result is some(n) { is_whole_part(n, self) }

  if @binade > unit_binade { return @large_to_int() }

  // A shift rounds down. Taking 1 off before it and adding 1 after makes it round up instead.
  sign = Int(@significand) >> 63
  whole = ((@significand + sign) >> min(unit_binade - Int(@binade), 63)) - sign
  proof whole_part_is_right(whole, self)
  whole
}

// The nearest integer, with ties to even, so 2.5 gives 2 and 3.5 gives 4. It's none for a NaN, or
// if the answer doesn't fit an Int.
pub inline fn Float40.round_to_int(self) -> Int? {
  claim (result is not none) == fits_an_int(self)
  claim if result is some(n) { is_nearest_whole(n, value(self), unit(0)) }

  if @binade > unit_binade { return @large_to_int() }

  // Bits only fall off the word if the number is under a quarter.
  word = (Int(@significand) << 32) >> min(unit_binade - Int(@binade), 63)
  nearest_whole = (word + increment_to_even(word)) >> 32
  proof nearest_integer_is_right(nearest_whole, self)
  nearest_whole
}

inline fn Float40.large_to_int(self) -> Int? {
  require @binade > unit_binade
  claim (result is not none) == fits_an_int(self)
  claim if result is some(n) { value(self) == n * unit(0) }

  proof large_number_is_whole(self)
  shift = Int(@binade) - unit_binade
  if shift <= 32 { return Int(@significand) << shift }
  if shift == 33 and @significand == -hidden_bit { Int.min_value() } else { none }
}
