// What a decimal text means. The claims about reading and writing are written in these words, and
// none of this is ever run.

part of forty

internal spec fn are_digits(text: [u8]) -> Bool {
  every c in text { '0' <= c <= '9' }
}

internal spec fn is_minus(text: [u8]) -> Bool { text.size > 0 and text[0] == '-' }

internal spec fn unsigned(text: [u8]) -> [u8] {
  if text.size > 0 and (text[0] == '+' or text[0] == '-') { text[1..] } else { text }
}

// An unsigned text is cut at its first e, and what's before that is cut at its first point.
internal spec fn mark_in(text: [u8]) -> Int {
  claim 0 <= result <= text.size, result == text.size or text[result] == 'e' or text[result] == 'E'
  claim every i in 0..result { text[i] != 'e' and text[i] != 'E' }

  text.find_where(c => c == 'e' or c == 'E') else text.size
}

internal spec fn point_in(text: [u8]) -> Int {
  claim 0 <= result <= mark_in(text), result == mark_in(text) or text[result] == '.'
  claim every i in 0..result { text[i] != '.' }

  min(text.find_where(c => c == '.') else text.size, mark_in(text))
}

internal spec fn whole_of(text: [u8]) -> [u8] { text[..point_in(text)] }

internal spec fn fraction_of(text: [u8]) -> [u8] {
  text[min(point_in(text) + 1, mark_in(text))..mark_in(text)]
}

internal spec fn is_integer(text: [u8]) -> Bool {
  unsigned(text).size > 0 and are_digits(unsigned(text))
}

internal spec fn integer_of(text: [u8]) -> Int {
  with_sign(is_minus(text), value_of_digits(unsigned(text), 10))
}

internal spec fn exponent_of(text: [u8]) -> Int {
  if mark_in(text) == text.size { 0 } else { integer_of(text[mark_in(text) + 1..]) }
}

internal spec fn is_numeral(text: [u8]) -> Bool {
  are_digits(whole_of(text))
    and are_digits(fraction_of(text))
    and whole_of(text).size + fraction_of(text).size > 0
    and (mark_in(text) == text.size or is_integer(text[mark_in(text) + 1..]))
}

// A numeral is worth digits_of(text) * 10^tens_of(text).
internal spec fn digits_of(text: [u8]) -> Int {
  value_of_digits(whole_of(text) + fraction_of(text), 10)
}

internal spec fn tens_of(text: [u8]) -> Int { exponent_of(text) - fraction_of(text).size }

// Whether digits * 10^tens rounds to an encoding.
internal spec fn is_nearest_decimal(code: Int, digits: Int, tens: Int) -> Bool {
  opaque

  is_nearest_ratio(code, digits * pow10(tens) * unit(0), pow10(-tens))
}
