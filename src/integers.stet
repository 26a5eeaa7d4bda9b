// Conversion to and from 64-bit integers.

part of forty

// The nearest number to n, with ties to even. It's exact from -2^31 to 2^31.
pub fn from_int(n: Int) -> Float40 {
  if n == 0 { return zero }
  round(n < 0, u64(i128(n).abs()), 0)
}

// Drops the fraction, so -2.9 gives -2. It's none for a NaN, or if the answer doesn't fit an Int.
pub fn Float40.to_int(self) -> Int? { Int.of(@with_sign((try @quarters()) >> 2)) }

// The nearest integer, with ties to even, so 2.5 gives 2 and 3.5 gives 4. It's none for a NaN, or
// if the answer doesn't fit an Int.
pub fn Float40.round_to_int(self) -> Int? {
  quarters = try @quarters()
  whole = quarters >> 2
  guard_bit = (quarters >> 1) & 1
  Int.of(@with_sign(whole + (guard_bit & (quarters | whole))))
}

// The absolute value times 4, so that it ends in a guard bit and a sticky bit. It's none from 2^64
// up, and for a NaN.
inline fn Float40.quarters(self) -> i128? {
  Scaled { significand, exponent } = @unpack()
  if exponent > 33 { return none }
  if exponent >= 0 { return i128(significand << exponent) * 4 }
  i128(shift_sticky(significand << 2, -exponent))
}

inline fn Float40.with_sign(self, n: i128) -> i128 {
  if @is_sign_negative() { -n } else { n }
}
