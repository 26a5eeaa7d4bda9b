// The slow way to convert between decimal and bare encodings. It's written from the rules that
// README.md gives, and shares nothing with the package.

import big { Integer, Nat }
import ./exact

// What the last byte of an unsigned text was part of.
type Stage = start | whole | bare_point | fraction | mark | exponent_sign | exponent | malformed

table next_stage(stage: Stage, c: u8) -> Stage {
  :start or :whole                     | '0'..='9'  => :whole
  :start                               | '.'        => :bare_point
  :whole                               | '.'        => :fraction
  :bare_point or :fraction             | '0'..='9'  => :fraction
  :whole or :fraction                  | 'e' or 'E' => :mark
  :mark                                | '+' or '-' => :exponent_sign
  :mark or :exponent_sign or :exponent | '0'..='9'  => :exponent
  _                                    | _          => :malformed
}

pub fn read(text: Str) -> Int? {
  negative = text.starts_with("-")
  rest = text.strip_prefix("-") else text.trim_prefix("+")
  if rest.lower_ascii() == "inf" { return exact.signed(negative, exact.infinity) }
  if rest.lower_ascii() == "nan" { return exact.nan }

  var stage = Stage.start, digits = Nat.zero(), places = 0, exponent = Nat.zero()
  for c in rest.bytes {
    stage = next_stage(stage, c)
    digit = nat(c.to_digit(10) else continue)
    edit number = if stage is :exponent { exponent } else { digits }
    number = number.mul(nat(10)).add(digit)
    if stage is :fraction { places += 1 }
  }

  if stage is not (:whole | :fraction | :exponent) { return none }

  // A power that outweighs all the digits by 10^100 is too large to work out, and far out of range.
  is_tiny = rest.has('-')
  if exponent.to_u64() is some(size) and size < text.size + 100 {
    tens = (if is_tiny { -Int(size) } else { Int(size) }) - places
    return exact.signed(negative, nearest(digits, tens))
  }

  exact.signed(negative, if is_tiny or digits.is_zero() { 0 } else { exact.infinity })
}

pub fn fixed(x: Int, places: Int) -> Text {
  if special(x) is some(name) { return name }

  scaled = exact.units(x).mul(ten_to(places)).to_integer()
  count =
    scaled.div_rounded(Integer.from_int(1).shl(284), :half_even) else panic("2^284 isn't zero")
  text = with_point(count.decimal(), places)
  if count.is_zero() { text } else { sign(x) + text }
}

pub fn shortest(x: Int) -> Text {
  if special(x) is some(name) { return name }
  if exact.is_zero(x) { return "{sign(x)}0" }

  (count, tens) = fewest_digits(x % (1 << 39))
  order = count.decimal().size - 1 + tens
  digits = count.decimal().trim_chars("0")
  if order < -4 or order >= 10 {
    return "{sign(x)}{with_point(digits, digits.size - 1)}e{order}"
  }

  sign(x) + with_point(digits.pad_end(max(order + 1, 0), '0'), max(digits.size - 1 - order, 0))
}

// Tries one significant digit, then two, and so on. At each length, only the decimals on either
// side of the number are worth trying, and the better one goes first.
fn fewest_digits(x: Int) -> (Nat, Int) {
  in_full = exact.units(x).mul(nat(5).pow(284)).to_integer()  // This counts 10^-284s.
  for dropped in reverse 0..in_full.decimal().size {
    for rounding in [Round.half_even, :down, :up] {
      count =
        in_full.div_rounded(ten_to(dropped).to_integer(), rounding) else panic("a power isn't zero")

      if nearest(count.magnitude, dropped - 284) == x { return (count.magnitude, dropped - 284) }
    }
  }

  panic("all of a number's digits read back as it")
}

fn special(x: Int) -> Text? {
  if exact.is_nan(x) { "nan" } else if exact.is_infinite(x) { "{sign(x)}inf" } else { none }
}

fn sign(x: Int) -> Text {
  if exact.is_negative(x) { "-" } else { "" }
}

fn with_point(digits: Str, places: Int) -> Text {
  padded = digits.pad_start(places + 1, '0')
  point = padded.size - places
  if places == 0 { padded } else { "{padded[..point]}.{padded[point..]}" }
}

// The encoding that digits * 10^tens rounds to.
fn nearest(digits: Nat, tens: Int) -> Int {
  top = digits.mul(ten_to(tens)).shl(285)
  bottom = ten_to(-tens)
  exact.nearest(false, candidate => top.compare(candidate.mul(bottom)))
}

pub fn nat(n: Int) -> Nat { Nat.from_u64(u64(n)) }

// It's 1 for a negative power.
pub fn ten_to(power: Int) -> Nat { nat(10).pow(max(power, 0)) }
