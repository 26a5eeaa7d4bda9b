// Reading a number from decimal text.

part of forty

const exponent_marks = ascii_set("eE")

// No text has more than 2^56 bytes. So its digits can't make up for an exponent that's this large,
// and any larger one gives the same answer.
const decisive_exponent = 1 << 57

// The nearest number to a text such as 3204.117, -.5, 1E-5, inf or NaN, with ties to even. Every
// digit counts. It's none for a malformed text, which includes one with spaces around it.
pub fn from_decimal(text: [u8]) -> Float40? {
  is_negative = has_minus(text)
  rest = without_sign(text)
  if parse_numeral(rest) is some(numeral) { return numeral.rounded().negated_if(is_negative) }
  if rest.equals_no_case_ascii("inf") { return infinity.negated_if(is_negative) }
  if rest.equals_no_case_ascii("nan") { nan } else { none }
}

inline fn has_minus(text: [u8]) -> Bool { text.first() is some('-') }

inline fn without_sign(text: [u8]) -> [u8] {
  if text.first() is some('+' | '-') { text[1..] } else { text }
}

// The digits on each side of a text's point, and the power of ten that follows them.
data Numeral { whole: [u8], fraction: [u8], exponent: Exponent }

type Exponent = Int where -decisive_exponent <= it <= decisive_exponent

fn parse_numeral(text: [u8]) -> Numeral? {
  mark = text.find_in(exponent_marks) else text.size
  point = text[..mark].find_or_end('.')
  whole = text[..point]
  fraction = text[min(point + 1, mark)..mark]
  if whole.is_empty() and fraction.is_empty() { return none }
  if not (whole.all(c => c.is_digit()) and fraction.all(c => c.is_digit())) { return none }

  exponent = if mark < text.size { try parse_exponent(text[mark + 1..]) } else { 0 }
  Numeral { whole, fraction, exponent }
}

fn parse_exponent(text: [u8]) -> Exponent? {
  digits = without_sign(text)
  if digits.is_empty() { return none }

  var size = 0
  for c in digits {
    if not c.is_digit() { return none }
    size = min(10 * size + (c - '0'), decisive_exponent)
  }

  if has_minus(text) { -size } else { size }
}

inline fn Numeral.digit_count(self) -> Int { @whole.size + @fraction.size }

// Digits are counted from the left, leaving out the point.
inline fn Numeral.digit(self, at: Int) -> Int {
  require 0 <= at < @digit_count()

  Int(if at < @whole.size { @whole[at] } else { @fraction[at - @whole.size] }) - '0'
}

// Where a run of zeros ends.
fn Numeral.skip_zeros(self, from: Int) -> Int {
  require 0 <= from <= @digit_count()

  var at = from
  while at < @digit_count() and @digit(at) == 0 { at += 1 }
  at
}

fn Numeral.rounded(self) -> Float40 {
  first = @skip_zeros(0)
  if first == @digit_count() { return zero }

  // The value is under 10^order, and at least a tenth of that. 10^78 overflows, and 10^-86 is under
  // half of the smallest number.
  order = @whole.size - first + @exponent
  if order > 78 { return infinity }
  if order <= -86 { return zero }

  // Times 2^twos, its whole part has 35 to 42 bits, which is all that `round` needs but for a
  // sticky bit. A multiple of 2^-twos has at most that many decimal places, so later digits can't
  // change the whole part. That leaves no more than 238 digits to work with.
  twos = 40 - bits_in_digits(order)
  kept = min(@digit_count() - first, order + max(twos, 0))
  var wide = Wide.new(0)
  for at in first..first + kept { wide.mul_add(10, @digit(at)) }

  is_inexact = wide.scale(twos, order - kept) or @skip_zeros(first + kept) < @digit_count()
  round(false, u64(2 * wide.to_int() + Int(is_inexact)), -twos - 1)
}
