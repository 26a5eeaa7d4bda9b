// What a decimal text means. The claims about reading and writing are written in these words, and
// none of this is ever run.

part of forty

internal spec fn are_digits(text: [u8]) -> Bool {
  every c in text { '0' <= c <= '9' }
}

internal spec fn is_minus(text: [u8]) -> Bool { text.size > 0 and text[0] == '-' }

internal spec fn unsigned(text: [u8]) -> [u8] {
  if text.size > 0 and (text[0] == '+' or text[0] == '-') { text[1..] } else { text }
}

// An unsigned text is cut at its first e, and what's before that is cut at its first point.
internal spec fn mark_in(text: [u8]) -> Int {
  claim 0 <= result <= text.size, result == text.size or text[result] == 'e' or text[result] == 'E'
  claim every i in 0..result { text[i] != 'e' and text[i] != 'E' }

  text.find_where(c => c == 'e' or c == 'E') else text.size
}

internal spec fn point_in(text: [u8]) -> Int {
  claim 0 <= result <= mark_in(text), result == mark_in(text) or text[result] == '.'
  claim every i in 0..result { text[i] != '.' }

  min(text.find_where(c => c == '.') else text.size, mark_in(text))
}

internal spec fn whole_of(text: [u8]) -> [u8] { text[..point_in(text)] }

internal spec fn fraction_of(text: [u8]) -> [u8] {
  text[min(point_in(text) + 1, mark_in(text))..mark_in(text)]
}

internal spec fn is_integer(text: [u8]) -> Bool {
  unsigned(text).size > 0 and are_digits(unsigned(text))
}

internal spec fn integer_of(text: [u8]) -> Int {
  with_sign(is_minus(text), value_of_digits(unsigned(text), 10))
}

internal spec fn exponent_of(text: [u8]) -> Int {
  if mark_in(text) == text.size { 0 } else { integer_of(text[mark_in(text) + 1..]) }
}

internal spec fn is_numeral(text: [u8]) -> Bool {
  are_digits(whole_of(text))
    and are_digits(fraction_of(text))
    and whole_of(text).size + fraction_of(text).size > 0
    and (mark_in(text) == text.size or is_integer(text[mark_in(text) + 1..]))
}

// A numeral is worth digits_of(text) * 10^tens_of(text).
internal spec fn digits_of(text: [u8]) -> Int {
  value_of_digits(whole_of(text) + fraction_of(text), 10)
}

internal spec fn tens_of(text: [u8]) -> Int { exponent_of(text) - fraction_of(text).size }

// Whether digits * 10^tens rounds to an encoding.
internal spec fn is_nearest_decimal(code: Int, digits: Int, tens: Int) -> Bool {
  opaque

  is_nearest_ratio(code, digits * pow10(tens) * unit(0), pow10(-tens))
}

// Whether a text is a numeral with this sign, that's worth digits * 10^tens.
internal spec fn spells(text: [u8], is_negative: Bool, digits: Int, tens: Int) -> Bool {
  opaque

  body = unsigned(text)
  is_minus(text) == is_negative
    and is_numeral(body)
    and digits_of(body) == digits
    and tens_of(body) == tens
}

// The text of n / 10^places. It has just that many places, after a whole part with no spare zeros.
internal spec fn with_places(n: Int, places: Int) -> [u8] {
  decreases max(n, 0) + max(places, 0)
  claim result.size > 0

  last = [u8('0' + n.abs() % 10)]
  if places <= 0 and n < 10 { return last }
  with_places(n / 10, max(places - 1, 0)) + if places == 1 { ['.'] + last } else { last }
}

internal spec fn minus_if(is_negative: Bool) -> [u8] {
  if is_negative { ['-'] } else { [] }
}

// The text of an infinity or a NaN.
spec fn special_text(x: Float40) -> [u8] {
  if x.is_nan() { "nan" } else if x.is_sign_negative() { "-inf" } else { "inf" }
}

internal spec fn is_fixed_text(text: [u8], x: Float40, places: Int) -> Bool {
  opaque

  if not x.is_finite() { return text == special_text(x) }
  digits = digits_of(unsigned(text))
  is_negative = x.is_sign_negative() and digits != 0
  text == minus_if(is_negative) + with_places(digits, places)
    and spells(text, is_negative, digits, -places)
    and is_nearest_whole(digits, value(x).abs() * pow10(places), unit(0))
}

// Whether a text is one that `from_decimal` has to read as x, or as the usual NaN if x is a NaN.
internal spec fn is_text_for(text: [u8], x: Float40) -> Bool {
  opaque

  if not x.is_finite() { return text == special_text(x) }
  body = unsigned(text)
  is_numeral(body)
    and is_minus(text) == x.is_sign_negative()
    and is_nearest_decimal(x.unsigned_bits(), digits_of(body), tens_of(body))
}

// Whether a text was put at the start of a space and its size returned, or else didn't fit.
internal spec fn was_put(text: [u8], before: [u8], after: [u8], size: Int?) -> Bool {
  if text.size > before.size { return size is none and after == before }
  size == some(text.size) and after == text + before[text.size..]
}
