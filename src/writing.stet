// Writing a number as decimal text.

part of forty

// How many digits to write after the point.
pub type Places = Int where 0 <= it <= 300

// This many bytes are always enough for `write_fixed`: a sign, 78 digits, a point and 300 places.
pub const max_fixed_size = 380

// This many are always enough for `write_decimal`: a sign, 11 digits, and 0.000 or .e-77.
pub const max_decimal_size = 17

// The fewest digits that `from_decimal` reads back as this number, and the nearest such. It's plain
// from 0.0001 to under 10^10, as in 3204.117, and otherwise has an exponent, as in 1.5e-7.
pub fn Float40.to_decimal(self) -> Text {
  claim is_text_for(result, self), result.size <= max_decimal_size

  shortest_draft(self).to_text()
}

// Puts that text at the start of the space without allocating, and returns its length. If it
// doesn't fit, this returns none and changes nothing.
pub fn Float40.write_decimal(self, edit space: [u8]) -> Size? {
  claim was_put(@to_decimal(), old space, space, result)

  shortest_draft(self).copy_to(edit space)
}

// The exact value rounded once at that place, with ties to even, so 0.125 to 2 places is 0.12. It
// has no minus sign if all of its digits are zeros.
pub fn Float40.to_fixed(self, places: Places) -> Text {
  claim is_fixed_text(result, self, places), result.size <= max_fixed_size

  fixed_draft(self, places).to_text()
}

// Puts that text at the start of the space without allocating, and returns its length. If it
// doesn't fit, this returns none and changes nothing.
pub fn Float40.write_fixed(self, places: Places, edit space: [u8]) -> Size? {
  claim was_put(@to_fixed(places), old space, space, result)

  fixed_draft(self, places).copy_to(edit space)
}

fn shortest_draft(x: Float40) -> Draft {
  claim is_text_for(result.text(), x), result.text().size <= max_decimal_size

  if not x.is_finite() { return special_draft(x) }

  short = if x.is_zero() { Short { digits: 0, exponent: 0 } } else { shortest(x.unsigned_bits()) }
  proof tiny_decimal_underflows(0, 0, 0)
  count = count_digits(short.digits)
  if -4 < count + short.exponent <= 10 {
    proof zeros_become_an_exponent(
      x.unsigned_bits(),
      short.digits,
      max(short.exponent, 0),
      min(short.exponent, 0),
    )
    plain_draft(x.is_sign_negative(), short, count)
  } else {
    scientific_draft(x.is_sign_negative(), short, count)
  }
}

fn count_digits(n: Int) -> Int {
  require 0 <= n < 100_000_000_000
  claim 1 <= result <= 11, n < pow10(result)

  var count = 1, limit = 10
  while n >= limit {
    limit *= 10
    count += 1
  }

  count
}

fn plain_draft(is_negative: Bool, short: Short, count: Int) -> Draft {
  require 1 <= count <= 11, -4 < count + short.exponent <= 10
  proved require short.digits < pow10(count)
  claim spells(
    result.text(),
    is_negative,
    short.digits * pow10(short.exponent),
    min(short.exponent, 0),
  )
  claim result.text().size <= max_decimal_size

  zeros = max(short.exponent, 0)
  places = max(-short.exponent, 0)
  var digits = Wide.new(short.digits), draft = Draft {}
  proof table_has_powers(zeros)
  proof plain_text_fits(short.digits, count, zeros, places)
  digits.mul_add(powers_of_ten[zeros], 0)
  draft.prepend_number(is_negative, digits, places)
  proof text_is_spelled(is_negative, digits.value(), places, [], 0)
  draft
}

fn scientific_draft(is_negative: Bool, short: Short, count: Int) -> Draft {
  require 1 <= count <= 11
  proved require short.digits < pow10(count)
  claim spells(result.text(), is_negative, short.digits, short.exponent)
  claim result.text().size <= max_decimal_size

  exponent = short.exponent + count - 1
  proof size_with_places(short.digits, count - 1, count)
  var draft = Draft {}
  draft.prepend_number(exponent < 0, Wide.new(exponent.abs()), 0)
  draft.prepend('e')
  proof text_is_spelled(is_negative, short.digits, count - 1, draft.text(), exponent)
  draft.prepend_number(is_negative, Wide.new(short.digits), count - 1)
  draft
}

fn fixed_draft(x: Float40, places: Places) -> Draft {
  claim is_fixed_text(result.text(), x, places)

  if not x.is_finite() { return special_draft(x) }

  digits = rounded_at(x, places)
  var draft = Draft {}
  proof count_has_378_digits(x, places, digits.value())
  proof size_with_places(digits.value(), places, 378)
  is_negative = x.is_sign_negative() and not digits.is_zero()
  draft.prepend_number(is_negative, digits, places)
  proof text_is_spelled(is_negative, digits.value(), places, [], 0)
  draft
}

// The nearest whole number to a finite x's absolute value times 10^places, with ties to even.
fn rounded_at(x: Float40, places: Places) -> Wide {
  require x.is_finite()
  claim is_nearest_whole(result.value(), value(x).abs() * pow10(places), unit(0))

  if x.is_zero() { return Wide.new(0) }
  var wide = Wide.new(x.magnitude())
  twos = x.unpack().exponent + 1  // The extra bit is a guard bit.
  proof scaled_number_fits(x.magnitude(), twos, places)
  is_inexact = wide.scale(twos, places)
  spec halves = wide.value()
  has_half = wide.divide(2) == 1
  rounds_up = has_half and (is_inexact or wide.is_odd())
  proof count_is_nearest(x, places, halves, is_inexact, wide.value() + Int(rounds_up))
  if rounds_up { wide.mul_add(1, 1) }
  wide
}

fn special_draft(x: Float40) -> Draft {
  require not x.is_finite()
  claim result.text() == special_text(x)

  var draft = Draft {}
  name: [Ascii; 3] = if x.is_nan() { ['n', 'a', 'n'] } else { ['i', 'n', 'f'] }
  for c in reverse name { draft.prepend(c) }

  if x.is_infinite() and x.is_sign_negative() { draft.prepend('-') }
  draft
}

// A text on the stack. It's written from right to left, which is the order that digits come in.
type Draft {
  bytes: [Ascii; max_fixed_size] = [0; max_fixed_size],
  start: Int where 0 <= it <= max_fixed_size = max_fixed_size,
}

spec fn Draft.text(self) -> [u8] { @bytes[@start..] }

inline fn Draft.prepend(edit self, c: Ascii) {
  require @start > 0
  claim @text() == [c] + (old self).text(), @start == old @start - 1

  @start -= 1
  @bytes[@start] = c
}

// Writes digits / 10^places, with just that many places and at least one digit before them.
fn Draft.prepend_number(edit self, is_negative: Bool, digits: Wide, places: Places) {
  spec finished = with_places(digits.value(), places) + (old self).text()
  proved require Int(is_negative) + with_places(digits.value(), places).size <= @start
  claim @text() == minus_if(is_negative) + finished

  var rest = digits, places_left = places
  loop {
    invariant places_left >= 0, with_places(rest.value(), places_left) + @text() == finished
    decreases @start

    @prepend(u8('0' + rest.divide(10)))
    if places_left == 0 and rest.is_zero() { break }
    if places_left == 1 { @prepend('.') }
    if places_left > 0 { places_left -= 1 }
  }

  if is_negative { @prepend('-') }
}

fn Draft.to_text(self) -> Text { @bytes[@start..].as_str() }

fn Draft.copy_to(self, edit space: [u8]) -> Size? {
  claim was_put(@text(), old space, space, result)

  size = max_fixed_size - @start
  if size > space.size { return none }
  space[..size].copy_from(@bytes[@start..])
  size
}
