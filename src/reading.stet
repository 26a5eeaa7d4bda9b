// Reading a number from decimal text.

part of forty

const exponent_marks = ascii_set("eE")

// No text has more than 2^56 bytes. So its digits can't make up for an exponent that's this large,
// and any larger one gives the same answer.
const decisive_exponent = 1 << 57

// The nearest number to a text such as 3204.117, -.5, 1E-5, inf or NaN, with ties to even. Every
// digit counts. It's none for a malformed text, which includes one with spaces around it.
pub fn from_decimal(text: [u8]) -> Float40? {
  spec body = unsigned(text)

  claim if is_numeral(body) {
    result is some(x)
      and x.is_sign_negative() == is_minus(text)
      and is_nearest_decimal(x.unsigned_bits(), digits_of(body), tens_of(body))
  } else if body.equals_no_case_ascii("inf") {
    result == infinity.negated_if(is_minus(text))
  } else if body.equals_no_case_ascii("nan") {
    result == nan
  } else {
    result is none
  }

  is_negative = has_minus(text)
  rest = without_sign(text)
  if parse_numeral(rest) is some(numeral) {
    size = numeral.rounded()
    proof limit_changes_nothing(size.unsigned_bits(), numeral, exponent_of(body))
    return size.negated_if(is_negative)
  }

  if rest.equals_no_case_ascii("inf") { return infinity.negated_if(is_negative) }
  if rest.equals_no_case_ascii("nan") { nan } else { none }
}

inline fn has_minus(text: [u8]) -> Bool { text.first() is some('-') }

inline fn without_sign(text: [u8]) -> [u8] {
  if text.first() is some('+' | '-') { text[1..] } else { text }
}

// The digits on each side of a text's point, and the power of ten that follows them.
type Numeral { whole: [u8], fraction: [u8], exponent: Exponent }
  claim are_digits(@whole), are_digits(@fraction)

spec fn Numeral.digits(self) -> [u8] { @whole + @fraction }
spec fn limited(exponent: Int) -> Int { max(-decisive_exponent, min(exponent, decisive_exponent)) }

type Exponent = Int where -decisive_exponent <= it <= decisive_exponent

fn parse_numeral(text: [u8]) -> Numeral? {
  claim (result is not none) == is_numeral(text)
  claim if result is some(numeral) {
    numeral.whole == whole_of(text)
      and numeral.fraction == fraction_of(text)
      and numeral.exponent == limited(exponent_of(text))
  }

  mark = text.find_in(exponent_marks) else text.size
  point = text[..mark].find_or_end('.')
  whole = text[..point]
  fraction = text[min(point + 1, mark)..mark]
  if whole.is_empty() and fraction.is_empty() { return none }
  if not (whole.all(c => c.is_digit()) and fraction.all(c => c.is_digit())) { return none }

  exponent = if mark < text.size { try parse_exponent(text[mark + 1..]) } else { 0 }
  Numeral { whole, fraction, exponent }
}

fn parse_exponent(text: [u8]) -> Exponent? {
  claim (result is not none) == is_integer(text)
  claim if result is some(exponent) { exponent == limited(integer_of(text)) }

  digits = without_sign(text)
  if digits.is_empty() { return none }

  var size = 0
  for c in digits {
    if not c.is_digit() { return none }
    size = min(10 * size + (c - '0'), decisive_exponent)
  }

  if has_minus(text) { -size } else { size }
}

inline fn Numeral.digit_count(self) -> Int { @whole.size + @fraction.size }

// Digits are counted from the left, leaving out the point.
inline fn Numeral.digit(self, at: Int) -> Int {
  require 0 <= at < @digit_count()
  claim result == @digits()[at] - '0', 0 <= result <= 9

  Int(if at < @whole.size { @whole[at] } else { @fraction[at - @whole.size] }) - '0'
}

// Where a run of zeros ends.
fn Numeral.skip_zeros(self, from: Int) -> Int {
  require 0 <= from <= @digit_count()
  claim from <= result <= @digit_count(), result == @digit_count() or @digits()[result] != '0'
  claim every i in from..result { @digits()[i] == '0' }

  var at = from
  while at < @digit_count() and @digit(at) == 0 { at += 1 }
  at
}

fn Numeral.rounded(self) -> Float40 {
  spec digits = value_of_digits(@digits(), 10)
  spec tens = @exponent - @fraction.size
  claim is_nearest_decimal(result.unsigned_bits(), digits, tens), not result.is_sign_negative()

  // The value is under 10^order, and at least a tenth of that unless it's zero. 10^-86 is under
  // half of the smallest number, and 10^78 overflows.
  first = @skip_zeros(0)
  order = @whole.size - first + @exponent
  proof zeros_add_nothing(@digits(), first)
  proof size_of_digits(@digits()[first..])
  if first == @digit_count() or order <= -86 {
    proof tiny_decimal_underflows(digits, @digit_count() - first, tens)
    return zero
  }

  if order > 78 {
    proof huge_decimal_overflows(digits, @digit_count() - first, tens)
    return infinity
  }

  // Times 2^twos, its whole part has 35 to 42 bits, which is all that `round` needs but for a
  // sticky bit.
  twos = 40 - bits_in_digits(order)
  (whole, is_inexact) = @scaled(first, order, twos)
  answer = round(false, u64(2 * whole + Int(is_inexact)), -twos - 1)
  proof sticky_decimal_is_enough(answer.unsigned_bits(), whole, is_inexact, digits, twos, tens)
  answer
}

// The whole part of the value times 2^twos, and whether it has a fraction too.
fn Numeral.scaled(self, first: Int, order: Int, twos: Int) -> (Int, Bool) {
  spec digits = @digits()[first..]
  spec tens = order - digits.size

  require 0 <= first < @digit_count(), -86 < order <= 78, twos == 40 - bits_in_digits(order)
  proved require @digits()[first] != '0'

  claim 1 << 34 <= result.0 < 1 << 42
  claim is_floor(
    result.0,
    result.1,
    value_of_digits(digits, 10) * power(twos, tens),
    power(-twos, -tens),
  )

  // A multiple of 2^-twos has at most that many decimal places, so later digits can't change the
  // whole part. That leaves no more than 238 digits to work with.
  kept = min(@digit_count() - first, order + max(twos, 0))
  spec head = value_of_digits(digits[..kept], 10)
  spec tail = value_of_digits(digits[kept..], 10)
  proof {
    digits_split(digits, kept)
    size_of_digits(digits[..kept])
    size_of_digits(digits[kept..])
    scaled_digits_fill_a_word(head, kept, twos, order - kept)
    scaled_number_fits(1 << 42, -twos, kept - order)
  }

  var wide = @to_wide(first, kept)
  has_remainder = wide.scale(twos, order - kept)
  has_tail = @skip_zeros(first + kept) < @digit_count()
  proof {
    floor_is_between(
      wide.value(),
      has_remainder,
      head * power(twos, order - kept),
      power(-twos, kept - order),
      1 << 34,
      1 << 42,
    )
    dropped_digits_are_sticky(
      wide.value(),
      has_remainder,
      head,
      tail,
      digits.size - kept,
      twos,
      order - kept,
    )
  }

  (wide.to_int(), has_remainder or has_tail)
}

// The whole number that a run of the digits spells.
fn Numeral.to_wide(self, first: Int, count: Int) -> Wide {
  spec digits = @digits()[first..]

  require 0 <= count <= 238, 0 <= first <= @digit_count() - count

  claim result.value() == value_of_digits(digits[..count], 10)

  var wide = Wide.new(0)
  for at in 0..count {
    invariant wide.value() == value_of_digits(digits[..at], 10)

    proof size_of_digits(digits[..at + 1])
    proof scaled_number_fits(1, 0, at + 1)
    wide.mul_add(10, @digit(first + at))
  }

  wide
}
