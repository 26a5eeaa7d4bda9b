// What a number is worth, and what it means to round correctly. The arithmetic's claims are written
// in these words, and none of this is ever run.
//
// Values are counted in grains of 2^-800, so that every sum, product and bit of a word is a whole
// number of them.

part of forty

const grain_exponent = -800

// 2^exponent, in grains.
internal spec fn unit(exponent: Int) -> Int {
  opaque

  claim result > 0

  1 << max(exponent - grain_exponent, 0)
}

// The value of an encoding that has no sign. Infinity comes out as 2^256, which is the number that
// would follow the largest finite one.
internal spec fn value_at(code: Int) -> Int {
  opaque

  binade = max(code / hidden_bit - 1, 0)
  (code - binade * hidden_bit) * unit(binade + least_exponent)
}

internal spec fn value(x: Float40) -> Int {
  opaque

  with_sign(x.is_sign_negative(), value_at(x.unsigned_bits()))
}

spec fn with_sign(is_negative: Bool, size: Int) -> Int {
  if is_negative { -size } else { size }
}

// Twice the value that's halfway from an encoding to the next.
internal spec fn boundary(code: Int) -> Int { value_at(code) + value_at(code + 1) }

// Whether an exact answer rounds to an encoding, given how far it is above the boundary below, and
// below the boundary above. If it's on either, it's a tie, and the encoding has to be even.
internal spec fn is_within(code: Int, room_below: Int, room_above: Int) -> Bool {
  0 <= code <= infinity_bits
    and (code == 0 or room_below > 0 or (room_below == 0 and code % 2 == 0))
    and (code == infinity_bits or room_above > 0 or (room_above == 0 and code % 2 == 0))
}

spec fn is_nearest(code: Int, size: Int) -> Bool {
  is_within(code, 2 * size - boundary(code - 1), boundary(code) - 2 * size)
}

// The same for top / bottom, which compares with a boundary as top does with bottom times that.
internal spec fn is_nearest_ratio(code: Int, top: Int, bottom: Int) -> Bool {
  opaque

  is_within(code, 2 * top - boundary(code - 1) * bottom, boundary(code) * bottom - 2 * top)
}

// The same for the root of a number of square grains.
internal spec fn is_nearest_root(code: Int, square: Int) -> Bool {
  opaque

  below = boundary(code - 1)
  above = boundary(code)
  is_within(code, 4 * square - below * below, above * above - 4 * square)
}

// Whether x is the exact answer rounded to the nearest number, with ties to even. It isn't a NaN,
// and it has the answer's sign even if it's zero.
internal spec fn is_rounded(x: Float40, exact: Int) -> Bool {
  opaque

  is_nearest(x.unsigned_bits(), exact.abs()) and (exact == 0 or x.is_sign_negative() == (exact < 0))
}

// Whether n is the nearest whole number to top / bottom, with ties to even. With `unit(0)` for the
// bottom, that's the nearest to a value in grains.
spec fn is_nearest_whole(n: Int, top: Int, bottom: Int) -> Bool {
  miss = 2 * (top - n * bottom).abs()
  miss < bottom or (miss == bottom and n % 2 == 0)
}

// Whether word * 2^exponent is an exact answer, or else ends in a sticky bit for what it leaves
// out.
spec fn stands_for(word: Int, exponent: Int, exact: Int) -> Bool {
  exact == word * unit(exponent)
    or (word % 2 != 0 and (word - 1) * unit(exponent) < exact < (word + 1) * unit(exponent))
}
