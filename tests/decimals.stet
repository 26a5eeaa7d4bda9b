// Conversions that are likely to be hard, done both by the package and by the exact model.

import forty { Places }
import random { Rng }
import ./exact
import ./exact_decimal { nat, ten_to }
import ./samples

// Describes the text if the package reads it wrongly.
pub fn misreading(text: Str) -> Text? {
  actual = forty.from_decimal(text).map(x => Int(x.bits()))
  if actual == exact_decimal.read(text) { none } else { "{text} was misread" }
}

// Describes the number if the package writes it wrongly to that many places.
pub fn wrong_fixed(bits: Int, places: Places) -> Text? {
  actual = forty.from_bits(u64(bits)).to_fixed(places)
  expected = exact_decimal.fixed(bits, places)
  if actual == expected { none } else { "{bits.hex(10)} was written as {actual}, not {expected}" }
}

// Describes the number if its shortest form is wrong, too long for its space, or doesn't read back.
pub fn wrong_shortest(bits: Int) -> Text? {
  actual = forty.from_bits(u64(bits)).to_decimal()
  expected = exact_decimal.shortest(bits)
  if actual != expected {
    return "{bits.hex(10)} was written as {actual}, not {expected}"
  }

  if actual.size > forty.max_decimal_size { return "{actual} is too long" }
  if exact.is_nan(bits) or forty.from_decimal(actual)?.bits() == u64(bits) { return none }
  "{actual} didn't read back as {bits.hex(10)}"
}

// An encoding. It's often at or next to a decimal with few digits, which may be on its boundary.
pub fn hard_number(edit rng: Rng) -> Int {
  if rng.below(2) == 0 { return samples.number(edit rng) }
  tens = if rng.below(2) == 0 { rng.between(-3, 14) } else { rng.between(-95, 77) }
  bits =
    exact_decimal.read("{rng.below(1 << rng.between(1, 37))}e{tens}") else panic("it's well formed")
  (bits + rng.between(-1, 1)).abs()
}

// A count of places, which is often the one that makes this number a tie.
pub fn hard_places(edit rng: Rng, bits: Int) -> Places {
  exact_places = 284 - (exact.units(bits).trailing_zeros() else 0)
  match rng.below(3) {
    0 => (exact_places - rng.below(3)).clamp(0, 300)
    1 => rng.between(0, 12)
    else => rng.between(0, 300)
  }
}

// A well-formed text, with its point anywhere and an exponent to make up for that.
pub fn hard_text(edit rng: Rng) -> Text {
  (significant, tens) = hard_value(edit rng)
  digits = "0".repeat(rng.below(2) * rng.below(300)) + significant
  point = rng.between(0, digits.size)
  sign = ["", "+", "-"][rng.below(3)]
  "{sign}{digits[..point]}.{digits[point..]}e{tens + digits.size - point}"
}

// Digits and a power of ten. They're at or near a tie, or else of any size in or out of range.
fn hard_value(edit rng: Rng) -> (Text, Int) {
  below = samples.number(edit rng) % (1 << 39) % exact.infinity
  extra = rng.below(2) * rng.below(100)
  tie = exact.units(below).add(exact.units(below + 1)).mul(nat(5).pow(285)).mul(ten_to(extra))
  digits = tie.decimal()
  place = rng.below(digits.size)
  match rng.below(5) {
    0 => (digits, -285 - extra)
    1 => (tie.add(ten_to(place)).decimal(), -285 - extra)
    2 => (tie.to_integer().sub(ten_to(place).to_integer()).decimal(), -285 - extra)
    3 => (digits[..digits.size - place], place - 285 - extra)
    else => ("{rng.below(1 << rng.between(1, 62))}", rng.between(-110, 85))
  }
}
