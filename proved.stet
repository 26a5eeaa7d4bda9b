// The package's laws. This file is only here for its proofs, and users can't import it.

import ./forty { Bits, Comparison, Float40, Places, Polynomial, Scale }

part proofs/laws

// A number's true value, as a count of the smallest subnormal. This is the format's definition. An
// infinity comes out beyond every finite number.
spec fn value(x: Float40) -> Int {
  magnitude = unsigned_value(Int(x.bits()) % (1 << 39) / (1 << 30), Int(x.bits()) % (1 << 30))
  if x.bits() >= 1 << 39 { -magnitude } else { magnitude }
}

spec fn unsigned_value(exponent: Int, fraction: Int) -> Int {
  if exponent <= 0 { fraction } else { ((1 << 30) + fraction) * (1 << (exponent - 1)) }
}

spec fn is_finite(x: Float40) -> Bool { Int(x.bits()) % (1 << 39) < 511 << 30 }
spec fn is_nan(x: Float40) -> Bool { Int(x.bits()) % (1 << 39) > 511 << 30 }
spec fn is_infinite(x: Float40) -> Bool { not is_finite(x) and not is_nan(x) }
spec fn is_negative(x: Float40) -> Bool { x.bits() >= 1 << 39 }

// The value of 1.
spec fn whole() -> Int { 1 << 284 }

// Whether x is a better answer than its rival, when the exact one is top / bottom. It has to be
// nearer, or as near and even. This is worded apart from src/meaning.stet, so that a slip there
// wouldn't go unnoticed.
spec fn beats(x: Float40, rival: Float40, top: Int, bottom: Int) -> Bool {
  miss = (value(x) * bottom - top).abs()
  rival_miss = (value(rival) * bottom - top).abs()
  not is_nan(x)
    and (value(x) == value(rival)
      or miss < rival_miss
      or (miss == rival_miss and x.bits() % 2 == 0))
}

// Whether x is an infinity just when top / bottom is half a step or more past the largest number.
// It has the right sign too, even if it's a zero.
spec fn shows_overflow(x: Float40, top: Int, bottom: Int) -> Bool {
  is_infinite(x) == (top.abs() >= ((1 << 256) - (1 << 224)) * whole() * bottom.abs())
    and (top == 0 or is_negative(x) == ((top < 0) != (bottom < 0)))
}

pub proof fn no_number_is_nearer(a: Float40, b: Float40, c: Float40, n: Int, rival: Float40) {
  require is_finite(a), is_finite(b), is_finite(c), not is_nan(rival)
  claim beats(a.add(b), rival, value(a) + value(b), 1)
  claim beats(a.sub(b), rival, value(a) - value(b), 1)
  claim beats(a.mul(b), rival, value(a) * value(b), whole())
  claim beats(a.mul_add(b, c), rival, value(a) * value(b) + value(c) * whole(), whole())
  claim if value(b) != 0 { beats(a.div(b), rival, value(a) * whole(), value(b)) }
  claim beats(forty.from_int(n), rival, n * whole(), 1)

  sum_is_best(a, b, rival)
  difference_is_best(a, b, rival)
  product_is_best(a, b, rival)
  fusion_is_best(a, b, c, rival)
  if value(b) != 0 { quotient_is_best(a, b, rival) }
  integer_is_best(n, rival)
}

// The true root is on the answer's side of the midpoint between it and any rival.
pub proof fn no_root_is_nearer(a: Float40, rival: Float40) {
  spec root = value(a.sqrt())
  spec twice_midpoint = root + value(rival)

  require is_finite(a), value(a) >= 0, not is_nan(rival), value(rival) >= 0

  claim is_finite(a.sqrt()), root >= 0
  claim if value(rival) > root { 4 * value(a) * whole() <= twice_midpoint * twice_midpoint }
  claim if value(rival) < root { 4 * value(a) * whole() >= twice_midpoint * twice_midpoint }

  root_is_best(a, rival)
}

pub proof fn an_overflow_gives_an_infinity(a: Float40, b: Float40, c: Float40) {
  require is_finite(a), is_finite(b), is_finite(c)
  claim shows_overflow(a.add(b), value(a) + value(b), 1)
  claim shows_overflow(a.sub(b), value(a) - value(b), 1)
  claim shows_overflow(a.mul(b), value(a) * value(b), whole())
  claim shows_overflow(a.mul_add(b, c), value(a) * value(b) + value(c) * whole(), whole())
  claim if value(b) != 0 { shows_overflow(a.div(b), value(a) * whole(), value(b)) }
  claim if value(b) == 0 and value(a) != 0 { is_infinite(a.div(b)) }

  sum_is_best(a, b, a)
  difference_is_best(a, b, a)
  product_is_best(a, b, a)
  fusion_is_best(a, b, c, a)
  if value(b) != 0 { quotient_is_best(a, b, a) }
  meanings_agree(b)
}

pub proof fn every_encoding_is_kept(bits: Bits) { claim forty.from_bits(bits).bits() == bits }

pub proof fn constants_are_what_their_names_say() {
  claim value(forty.zero) == 0, not is_negative(forty.zero), value(forty.one) == whole()
  claim value(forty.smallest) == 1, value(forty.smallest_normal) == 1 << 30
  claim is_infinite(forty.infinity), not is_negative(forty.infinity), is_nan(forty.nan)
  claim value(forty.largest) == ((1 << 256) - (1 << 225)) * whole()
}

pub proof fn numbers_are_what_their_bits_say(x: Float40) {
  claim x.is_nan() == is_nan(x), x.is_finite() == is_finite(x), x.is_infinite() == is_infinite(x)
  claim x.is_zero() == (value(x) == 0), x.is_subnormal() == (0 < value(x).abs() < 1 << 30)
  claim x.is_sign_negative() == is_negative(x)
  claim x.neg().bits() == x.bits() ^ (1 << 39), x.abs().bits() == x.bits() % (1 << 39)
}

pub proof fn comparison_goes_by_value(a: Float40, b: Float40) {
  claim (a.compare(b) is :unordered) == (is_nan(a) or is_nan(b))
  claim if not (is_nan(a) or is_nan(b)) {
    (a.compare(b) is :less) == (value(a) < value(b))
      and (a.compare(b) is :equal) == (value(a) == value(b))
      and a.is_less(b) == (value(a) < value(b))
      and a.is_equal(b) == (value(a) == value(b))
      and a.is_at_most(b) == (value(a) <= value(b))
  } else {
    not (a.is_less(b) or a.is_equal(b) or a.is_at_most(b))
  }

  x = Int(a.bits()) % (1 << 39)
  y = Int(b.bits()) % (1 << 39)
  encodings_are_in_order(x, y)
}

proof fn encodings_are_in_order(x: Int, y: Int) {
  require x >= 0, y >= 0
  claim if x < y {
    unsigned_value(x / (1 << 30), x % (1 << 30)) < unsigned_value(y / (1 << 30), y % (1 << 30))
  }
}

pub proof fn only_equal_numbers_differ_by_zero(a: Float40, b: Float40) {
  require is_finite(a), is_finite(b)
  claim (value(a.sub(b)) == 0) == (value(a) == value(b))

  // Zero would be beaten by the smallest number of one sign or the other.
  prove value(forty.smallest) == 1, value(forty.smallest.neg()) == -1, value(forty.zero) == 0

  difference_is_best(a, b, forty.smallest)
  difference_is_best(a, b, forty.smallest.neg())
  difference_is_best(a, b, forty.zero)  // And nothing beats zero when it's exact.
}

pub proof fn a_nan_is_never_lost(x: Float40, a: Float40, b: Float40) {
  require is_nan(x)
  claim is_nan(x.add(a)), is_nan(a.add(x)), is_nan(x.sub(a)), is_nan(a.sub(x))
  claim is_nan(x.mul(a)), is_nan(a.mul(x)), is_nan(x.div(a)), is_nan(a.div(x)), is_nan(x.sqrt())
  claim is_nan(x.mul_add(a, b)), is_nan(a.mul_add(x, b)), is_nan(a.mul_add(b, x))
}

// Such as inf - inf.
spec fn are_opposite_infinities(a: Float40, b: Float40) -> Bool {
  is_infinite(a) and is_infinite(b) and is_negative(a) != is_negative(b)
}

spec fn are_zero_and_infinity(a: Float40, b: Float40) -> Bool {
  (value(a) == 0 and is_infinite(b)) or (is_infinite(a) and value(b) == 0)
}

pub proof fn just_invalid_operations_give_a_nan(a: Float40, b: Float40, c: Float40) {
  spec is_product_infinite = is_infinite(a) or is_infinite(b)

  require not is_nan(a), not is_nan(b), not is_nan(c)

  claim is_nan(a.add(b)) == are_opposite_infinities(a, b)
  claim is_nan(a.sub(b)) == are_opposite_infinities(a, b.neg())
  claim is_nan(a.mul(b)) == are_zero_and_infinity(a, b)
  claim is_nan(a.div(b))
    == ((value(a) == 0 and value(b) == 0) or (is_infinite(a) and is_infinite(b)))
  claim is_nan(a.sqrt()) == (value(a) < 0)
  claim is_nan(a.mul_add(b, c))
    == (are_zero_and_infinity(a, b)
      or (is_product_infinite and are_opposite_infinities(a.mul(b), c)))

  meanings_agree(a)
  meanings_agree(b)
  meanings_agree(c)
  if is_finite(a) and is_finite(b) {
    no_number_is_nearer(a, b, if is_finite(c) { c } else { a }, 0, a)
  }

  if is_finite(a) and value(a) >= 0 { root_is_best(a, a) }
}

// The only way back from an infinity is to divide by it.
pub proof fn an_infinity_is_never_lost(x: Float40, a: Float40, b: Float40) {
  require is_infinite(x)
  claim not (is_finite(x.add(a))
    or is_finite(a.add(x))
    or is_finite(x.sub(a))
    or is_finite(a.sub(x)))
  claim not (is_finite(x.mul(a))
    or is_finite(a.mul(x))
    or is_finite(x.div(a))
    or is_finite(x.sqrt()))
  claim not (is_finite(x.mul_add(a, b)) or is_finite(a.mul_add(x, b)) or is_finite(a.mul_add(b, x)))
}

pub proof fn just_numbers_that_fit_become_integers(x: Float40) {
  spec fits = is_finite(x) and -(1 << 63) * whole() <= value(x) < (1 << 63) * whole()
  claim (x.to_int() is not none) == fits, (x.round_to_int() is not none) == fits
  claim if x.to_int() is some(n) { n == value(x) / whole() }
  claim if x.round_to_int() is some(n) {
    twice_miss = 2 * (value(x) - n * whole()).abs()
    twice_miss < whole() or (twice_miss == whole() and n % 2 == 0)
  }

  meanings_agree(x)
  prove forty.unit(0) == whole() * grains() by { unfold forty.unit(0) }
}

pub proof fn no_number_is_nearer_to_a_count(count: Int, scale: Scale, rival: Float40) {
  spec x = forty.from_count(count, scale)

  require not is_nan(rival)

  claim beats(x, rival, count * whole(), scale)
  claim is_finite(x), is_negative(x) == (count < 0), (value(x) == 0) == (count == 0)

  count_is_best(count, scale, rival)
  count_is_best(count, scale, forty.smallest)
  count_is_best(count, scale, forty.smallest.neg())
  count_is_best(count, scale, forty.zero)
}

// Whether a whole count is the nearest to x * scale, and the even one in a tie.
spec fn is_count_of(count: Int, x: Float40, scale: Int) -> Bool {
  twice_miss = 2 * (value(x) * scale - count * whole()).abs()
  is_finite(x) and (twice_miss < whole() or (twice_miss == whole() and count % 2 == 0))
}

// Any count that's given is right, and any right one that fits is given.
pub proof fn just_the_nearest_count_is_given(x: Float40, scale: Scale, count: Int) {
  require -(1 << 63) <= count < 1 << 63
  claim (x.round_to_count(scale) == count) == is_count_of(count, x, scale)

  meanings_agree(x)
  prove forty.unit(0) == whole() * grains()
  prove forty.value(x) * scale == value(x) * scale * grains()
}

pub proof fn a_scale_of_one_changes_nothing(n: Int, x: Float40) {
  claim forty.from_count(n, 1).bits() == forty.from_int(n).bits()
  claim x.round_to_count(1) == x.round_to_int()

  just_numbers_that_fit_become_integers(x)
  if x.round_to_int() is some(count) { just_the_nearest_count_is_given(x, 1, count) }
  forty.whole_ratio_is_rounded_alike(forty.from_count(n, 1), forty.from_int(n), n * forty.unit(0))
}

pub proof fn a_count_comes_back_unchanged(count: Int, scale: Scale) {
  require -100_000_000 <= count <= 100_000_000
  claim forty.from_count(count, scale).round_to_count(scale) == count

  x = forty.from_count(count, scale)
  meanings_agree(x)
  if count != 0 { forty.small_count_is_kept(x, count, scale) }
  prove is_count_of(count, x, scale)
  just_the_nearest_count_is_given(x, scale, count)
}

pub fn counts_are_safe(count: Int, x: Float40, scale: Scale) -> (Float40, Int?) {
  claim never allocates
  claim terminates
  claim never panics

  (forty.from_count(count, scale), x.round_to_count(scale))
}

// The pieces of a decimal text, in order. This is worded apart from src/numerals.stet, which cuts a
// text up as the code does.
pub spec data Pieces {
  sign: [u8],
  whole: [u8],
  point: [u8],
  fraction: [u8],
  mark: [u8],
  exponent_sign: [u8],
  exponent: [u8],
}

spec fn is_sign(text: [u8]) -> Bool { text == "" or text == "+" or text == "-" }

spec fn are_digits(text: [u8]) -> Bool {
  every c in text { '0' <= c <= '9' }
}

spec fn is_made_of(text: [u8], p: Pieces) -> Bool {
  text == p.sign + p.whole + p.point + p.fraction + p.mark + p.exponent_sign + p.exponent
    and is_sign(p.sign)
    and is_sign(p.exponent_sign)
    and are_digits(p.whole)
    and are_digits(p.fraction)
    and are_digits(p.exponent)
    and p.whole.size + p.fraction.size > 0
    and (p.point == "." or (p.point == "" and p.fraction == ""))
    and if p.exponent == "" {
      p.mark == "" and p.exponent_sign == ""
    } else {
      p.mark == "e" or p.mark == "E"
    }
}

spec fn integer(sign: [u8], digits: [u8]) -> Int {
  if sign == "-" { -value_of_digits(digits, 10) } else { value_of_digits(digits, 10) }
}

pub proof fn no_number_is_nearer_to_a_text(text: [u8], p: Pieces, rival: Float40) {
  spec tens = integer(p.exponent_sign, p.exponent) - p.fraction.size
  spec top = integer(p.sign, p.whole + p.fraction) * pow10(tens) * whole()

  require is_made_of(text, p), not is_nan(rival)

  claim forty.from_decimal(text) is some(x)
    and beats(x, rival, top, pow10(-tens))
    and shows_overflow(x, top, pow10(-tens))
    and is_negative(x) == (p.sign == "-")

  pieces_are_found(text, p)
  if forty.from_decimal(text) is some(x) {
    decimal_is_best(x, rival, value_of_digits(p.whole + p.fraction, 10), tens, top)
  }
}

spec fn is_signed_word(text: [u8], word: [u8]) -> Bool {
  text.size >= 3
    and is_sign(text[..text.size - 3])
    and text[text.size - 3..].equals_no_case_ascii(word)
}

pub proof fn no_malformed_text_is_read(text: [u8]) {
  claim if forty.from_decimal(text) is some(x) {
    is_made_of(text, pieces_of(text))
      or (is_signed_word(text, "inf") and is_infinite(x) and is_negative(x) == (text[0] == '-'))
      or (is_signed_word(text, "nan") and x.bits() == forty.nan.bits())
  }
}

pub proof fn the_shortest_form_reads_back(x: Float40) {
  claim forty.from_decimal(x.to_decimal()) is some(back)
    and back.bits() == if is_nan(x) { forty.nan.bits() } else { x.bits() }

  forty.text_reads_back(x.to_decimal(), x)
}

pub proof fn fixed_places_are_rounded_once(x: Float40, places: Places) {
  spec p = pieces_of(x.to_fixed(places))
  spec count = integer(p.sign, p.whole + p.fraction)
  spec twice_miss = 2 * (value(x) * pow10(places) - count * whole()).abs()

  require is_finite(x)

  claim is_made_of(x.to_fixed(places), p), p.fraction.size == places, p.exponent == ""
  claim twice_miss < whole() or (twice_miss == whole() and count % 2 == 0)
  claim (p.sign == "-") == (count < 0)

  fixed_text_is_nearest(x.to_fixed(places), x, places)
}

pub fn conversions_are_safe(text: [u8], x: Float40, places: Places, edit space: [u8]) {
  claim never allocates
  claim terminates
  claim never panics

  _ = forty.from_decimal(text)
  _ = x.write_decimal(edit space)
  _ = x.write_fixed(places, edit space)
}

pub data Answers {
  numbers: [Float40; 10],
  order: Comparison,
  tests: [Bool; 3],
  kinds: [Bool; 6],
  integers: [Int?; 2],
}

// This does every operation, so that its claims cover them all.
pub fn operations_are_safe(a: Float40, b: Float40, c: Float40, n: Int) -> Answers {
  claim never allocates
  claim terminates
  claim never panics

  Answers {
    numbers: [
      a.add(b),
      a.sub(b),
      a.mul(b),
      a.div(b),
      a.mul_add(b, c),
      a.sqrt(),
      a.neg(),
      a.abs(),
      forty.from_int(n),
      forty.from_bits(a.bits()),
    ],
    order: a.compare(b),
    tests: [a.is_equal(b), a.is_less(b), a.is_at_most(b)],
    kinds: [
      a.is_zero(),
      a.is_subnormal(),
      a.is_finite(),
      a.is_infinite(),
      a.is_nan(),
      a.is_sign_negative(),
    ],
    integers: [a.to_int(), a.round_to_int()],
  }
}

// Horner's rule, written out.
pub proof fn cubics_go_by_horners_rule(a: Float40, rest: [Float40; 3], x: Float40) {
  claim Polynomial.new(a, rest).at(x).bits()
    == a.mul_add(x, rest[0]).mul_add(x, rest[1]).mul_add(x, rest[2]).bits()

  unfold forty.horner_sum(a, rest, 3, x) 4
}

// `at` and `at_each` claim to go by Horner's rule, but generic code is only proved at the sizes
// that something uses. So this uses a range of them.
pub fn polynomials_are_safe(any_numbers: [Float40; 25]) {
  claim never allocates
  claim terminates
  claim never panics

  evaluate<0, 1>(any_numbers)
  evaluate<1, 2>(any_numbers)
  evaluate<2, 3>(any_numbers)
  evaluate<3, 8>(any_numbers)
  evaluate<4, 4>(any_numbers)
  evaluate<5, 2>(any_numbers)
  evaluate<6, 4>(any_numbers)
  evaluate<7, 3>(any_numbers)
  evaluate<8, 2>(any_numbers)
  evaluate<16, 4>(any_numbers)
}

fn evaluate<degree, count>(numbers: [Float40; 25]) {
  var coefficients = [forty.zero; degree], xs = [forty.zero; count]
  coefficients.copy_from(numbers[1..=degree])
  xs.copy_from(numbers[17..17 + count])
  polynomial = Polynomial.new(numbers[0], coefficients)
  _ = polynomial.at(xs[0])
  _ = polynomial.at_each(xs)
}
