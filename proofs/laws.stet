// How the laws in proved.stet follow from the operations' own claims.

part of proved

// How many of the package's grains there are in the smallest subnormal.
spec fn grains() -> Int { 1 << 516 }

spec fn code(x: Float40) -> Int { Int(x.bits()) % (1 << 39) }

proof fn values_agree(at: Int) {
  require at >= 0
  claim forty.value_at(at) == unsigned_value(at / (1 << 30), at % (1 << 30)) * grains()

  binade = max(at / (1 << 30) - 1, 0)
  unfold forty.value_at(at)
  unfold forty.unit(binade - 284)
  shift_of_sum(binade, 516)
}

proof fn meanings_agree(x: Float40) {
  claim forty.value(x) == value(x) * grains(), forty.value_at(code(x)) == value(x).abs() * grains()
  claim x.is_nan() == is_nan(x), x.is_finite() == is_finite(x), x.is_zero() == (value(x) == 0)
  claim x.is_sign_negative() == is_negative(x), x.is_infinite() == is_infinite(x)
  claim if is_negative(x) { value(x) <= 0 } else { value(x) >= 0 }

  values_agree(code(x))
}

spec fn is_best(x: Float40, rival: Float40, top: Int, bottom: Int) -> Bool {
  beats(x, rival, top, bottom) and shows_overflow(x, top, bottom)
}

// A rival is at least as far out as the neighbor on its side.
proof fn rival_is_past_a_boundary(x: Float40, rival: Float40) {
  spec twice_midpoint = (value(x).abs() + value(rival).abs()) * grains()
  claim if code(rival) > code(x) {
    twice_midpoint >= forty.boundary(code(x)) and value(rival).abs() > value(x).abs()
  }

  claim if code(rival) < code(x) {
    twice_midpoint <= forty.boundary(code(x) - 1) and value(rival).abs() < value(x).abs()
  }

  claim if code(rival) == code(x) { value(rival).abs() == value(x).abs() }

  meanings_agree(x)
  meanings_agree(rival)
  if code(rival) > code(x) {
    forty.values_are_in_order(code(x), code(x) + 1)
    forty.values_are_in_order(code(x) + 1, code(rival))
  } else if code(rival) < code(x) {
    forty.values_are_in_order(code(rival), code(x) - 1)
    forty.values_are_in_order(code(x) - 1, code(x))
  }
}

// Only an infinity is past the last boundary.
proof fn last_boundary(at: Int) {
  spec last = 2 * ((1 << 256) - (1 << 224)) * whole() * grains()

  require 0 <= at <= 511 << 30

  claim if at < 511 << 30 { forty.boundary(at) <= last } else { forty.boundary(at - 1) == last }
  claim if at < (511 << 30) - 1 { forty.boundary(at) < last }

  if at < 511 << 30 {
    forty.values_are_in_order(at, (511 << 30) - 1)
    forty.values_are_in_order(at + 1, 511 << 30)
  }
}

// Whether size / divisor of the smallest subnormal lies between the boundaries around x.
spec fn is_around(x: Float40, size: Int, divisor: Int) -> Bool {
  twice = 2 * size * grains()
  forty.is_within(
    code(x),
    twice - forty.boundary(code(x) - 1) * divisor,
    forty.boundary(code(x)) * divisor - twice,
  )
}

proof fn overflow_is_shown(x: Float40, size: Int, divisor: Int) {
  spec limit = ((1 << 256) - (1 << 224)) * whole()

  require divisor > 0, is_around(x, size, divisor)

  claim not is_nan(x), is_infinite(x) == (size >= limit * divisor)

  last_boundary(code(x))
  scaling_keeps_order(forty.boundary(code(x) - 1), 2 * limit * grains(), divisor)
}

// How far a size is on its own side of the midpoint between it and a rival's, doubled.
spec fn lead(mine: Int, theirs: Int, size: Int) -> Int {
  if mine < theirs { mine + theirs - 2 * size } else { 2 * size - mine - theirs }
}

proof fn size_is_nearest(x: Float40, rival: Float40, size: Int, divisor: Int) {
  spec mine = value(x).abs() * divisor
  spec theirs = value(rival).abs() * divisor

  require divisor > 0, is_around(x, size, divisor), not is_nan(rival)

  claim mine == theirs
    or lead(mine, theirs, size) > 0
    or (lead(mine, theirs, size) == 0 and x.bits() % 2 == 0)

  twice_midpoint = (value(x).abs() + value(rival).abs()) * grains()
  rival_is_past_a_boundary(x, rival)
  scaling_keeps_order(twice_midpoint, forty.boundary(code(x)), divisor)
}

proof fn nearest_is_best(x: Float40, rival: Float40, top: Int, bottom: Int) {
  require not is_nan(rival), bottom != 0, is_around(x, top.abs(), bottom.abs())
  require top == 0 or is_negative(x) == ((top < 0) != (bottom < 0))
  claim is_best(x, rival, top, bottom)

  overflow_is_shown(x, top.abs(), bottom.abs())
  size_is_nearest(x, rival, top.abs(), bottom.abs())
  size_is_nearest(x, forty.zero, top.abs(), bottom.abs())
  sizes_decide(value(x), value(rival), top, bottom, x.bits() % 2 == 0)
}

// Once an answer has the right sign, it only has to beat a rival's size.
proof fn sizes_decide(x: Int, rival: Int, top: Int, bottom: Int, is_even: Bool) {
  spec mine = x.abs() * bottom.abs()
  spec theirs = rival.abs() * bottom.abs()
  spec room = lead(mine, theirs, top.abs())
  spec miss = (x * bottom - top).abs()

  require bottom != 0, x == 0 or (top != 0 and (x < 0) == ((top < 0) != (bottom < 0)))
  require mine == theirs or room > 0 or (room == 0 and is_even)

  claim x == rival
    or miss < (rival * bottom - top).abs()
    or (miss == (rival * bottom - top).abs() and is_even)
}

// The exact answer is top / bottom of the smallest subnormal, which is a whole number of grains.
proof fn rounded_is_best(x: Float40, rival: Float40, exact: Int, top: Int, bottom: Int) {
  require not is_nan(rival), forty.is_rounded(x, exact)
  require (bottom == 1 and exact == top * grains())
    or (bottom == whole() and exact * whole() == top * grains())
  claim is_best(x, rival, top, bottom)

  nearest_is_best(x, rival, top, bottom)
}

proof fn sum_is_best(a: Float40, b: Float40, rival: Float40) {
  require is_finite(a), is_finite(b), not is_nan(rival)
  claim is_best(a.add(b), rival, value(a) + value(b), 1)

  meanings_agree(a)
  meanings_agree(b)
  rounded_is_best(a.add(b), rival, forty.value(a) + forty.value(b), value(a) + value(b), 1)
}

proof fn difference_is_best(a: Float40, b: Float40, rival: Float40) {
  require is_finite(a), is_finite(b), not is_nan(rival)
  claim is_best(a.sub(b), rival, value(a) - value(b), 1)

  prove code(b.neg()) == code(b), value(b.neg()) == -value(b)

  sum_is_best(a, b.neg(), rival)
}

proof fn products_agree(a: Float40, b: Float40) {
  require is_finite(a), is_finite(b)
  claim a.is_finite(), b.is_finite()
  claim forty.product_value(a, b) * whole() == value(a) * value(b) * grains()

  meanings_agree(a)
  meanings_agree(b)
  forty.product_of_fields(a, b)
}

proof fn product_is_best(a: Float40, b: Float40, rival: Float40) {
  require is_finite(a), is_finite(b), not is_nan(rival)
  claim is_best(a.mul(b), rival, value(a) * value(b), whole())

  products_agree(a, b)
  rounded_is_best(a.mul(b), rival, forty.product_value(a, b), value(a) * value(b), whole())
}

proof fn fusion_is_best(a: Float40, b: Float40, c: Float40, rival: Float40) {
  spec top = value(a) * value(b) + value(c) * whole()

  require is_finite(a), is_finite(b), is_finite(c), not is_nan(rival)

  claim is_best(a.mul_add(b, c), rival, top, whole())

  products_agree(a, b)
  meanings_agree(c)
  rounded_is_best(a.mul_add(b, c), rival, forty.product_value(a, b) + forty.value(c), top, whole())
}

proof fn quotient_is_best(a: Float40, b: Float40, rival: Float40) {
  require is_finite(a), is_finite(b), value(b) != 0, not is_nan(rival)
  claim is_best(a.div(b), rival, value(a) * whole(), value(b))

  meanings_agree(a)
  meanings_agree(b)
  meanings_agree(a.div(b))
  unfold forty.unit(0)
  if value(a) == 0 {
    prove value(a.div(b)) == 0
    sizes_decide(0, value(rival), 0, value(b), true)
  } else {
    x = a.div(b)
    top = value(a).abs() * whole()
    prove forty.is_nearest_ratio(code(x), top * grains() * grains(), value(b).abs() * grains())
    unfold forty.is_nearest_ratio(code(x), top * grains() * grains(), value(b).abs() * grains())
    prove is_around(x, top, value(b).abs())
    nearest_is_best(x, rival, value(a) * whole(), value(b))
  }
}

proof fn integer_is_best(n: Int, rival: Float40) {
  require not is_nan(rival)
  claim is_best(forty.from_int(n), rival, n * whole(), 1)

  rounded_is_best(forty.from_int(n), rival, n * forty.unit(0), n * whole(), 1)
}

proof fn count_is_best(count: Int, scale: Scale, rival: Float40) {
  require not is_nan(rival), -(1 << 63) <= count < 1 << 63
  claim is_best(forty.from_count(count, scale), rival, count * whole(), scale)

  x = forty.from_count(count, scale)
  meanings_agree(x)
  unfold forty.unit(0)
  nearest_is_best(x, rival, count * whole(), scale)
}

proof fn root_is_best(a: Float40, rival: Float40) {
  spec root = value(a.sqrt())
  spec twice_midpoint = root + value(rival)

  require is_finite(a), value(a) >= 0, not is_nan(rival), value(rival) >= 0

  claim is_finite(a.sqrt()), root >= 0
  claim if value(rival) > root { 4 * value(a) * whole() <= twice_midpoint * twice_midpoint }
  claim if value(rival) < root { 4 * value(a) * whole() >= twice_midpoint * twice_midpoint }

  x = a.sqrt()
  meanings_agree(a)
  meanings_agree(x)
  if value(a) > 0 {
    unfold forty.unit(0)
    root_is_nearest(x, rival, value(a) * whole())
  }
}

proof fn root_is_nearest(x: Float40, rival: Float40, square: Int) {
  spec twice_midpoint = value(x).abs() + value(rival).abs()

  require forty.is_nearest_root(code(x), square * grains() * grains()), not is_nan(rival)

  claim not is_nan(x)
  claim if value(rival).abs() > value(x).abs() { 4 * square <= twice_midpoint * twice_midpoint }
  claim if value(rival).abs() < value(x).abs() { 4 * square >= twice_midpoint * twice_midpoint }

  unfold forty.is_nearest_root(code(x), square * grains() * grains())
  rival_is_past_a_boundary(x, rival)
  forty.values_are_in_order(code(x), code(x) + 1)
  if code(rival) > code(x) {
    forty.squares_are_in_order(forty.boundary(code(x)), twice_midpoint * grains())
  } else if code(rival) < code(x) {
    forty.squares_are_in_order(twice_midpoint * grains(), forty.boundary(code(x) - 1))
  }
}

spec fn pieces_of(text: [u8]) -> Pieces {
  body = forty.unsigned(text)
  mark = forty.mark_in(body)
  power = body[min(mark + 1, body.size)..]
  Pieces {
    sign: text[..text.size - body.size],
    whole: forty.whole_of(body),
    point: body[forty.point_in(body)..min(forty.point_in(body) + 1, mark)],
    fraction: forty.fraction_of(body),
    mark: body[mark..min(mark + 1, body.size)],
    exponent_sign: power[..power.size - forty.unsigned(power).size],
    exponent: forty.unsigned(power),
  }
}

proof fn sign_is_found(text: [u8], sign: [u8], rest: [u8]) {
  require text == sign + rest, is_sign(sign), rest.size > 0, rest[0] != '+', rest[0] != '-'
  claim forty.unsigned(text) == rest, forty.is_minus(text) == (sign == "-")
}

proof fn pieces_are_found(text: [u8], p: Pieces) {
  require is_made_of(text, p)
  claim forty.spells(
    text,
    p.sign == "-",
    value_of_digits(p.whole + p.fraction, 10),
    integer(p.exponent_sign, p.exponent) - p.fraction.size,
  )

  number = p.whole + p.point + p.fraction
  power = p.exponent_sign + p.exponent
  body = number + p.mark + power
  prove every c in number { c == '.' or '0' <= c <= '9' }
  sign_is_found(text, p.sign, body)
  prove forty.mark_in(body) == number.size
  prove forty.point_in(body) == p.whole.size
  prove forty.whole_of(body) == p.whole, forty.fraction_of(body) == p.fraction
}

proof fn decimal_is_best(x: Float40, rival: Float40, digits: Int, tens: Int, top: Int) {
  spec size = digits * pow10(tens) * whole()

  require not is_nan(rival), digits >= 0, forty.is_nearest_decimal(code(x), digits, tens)
  require top == if is_negative(x) { -size } else { size }

  claim is_best(x, rival, top, pow10(-tens))

  nearest_is_best(x, rival, top, pow10(-tens))
}

proof fn fixed_text_is_nearest(text: [u8], x: Float40, places: Places) {
  spec p = pieces_of(text)
  spec digits = value_of_digits(p.whole + p.fraction, 10)
  spec twice_miss = 2 * (value(x).abs() * pow10(places) - digits * whole()).abs()

  require is_finite(x), forty.is_fixed_text(text, x, places)

  claim is_made_of(text, p), p.fraction.size == places, p.exponent == ""
  claim twice_miss < whole() or (twice_miss == whole() and digits % 2 == 0)
  claim (p.sign == "-") == (is_negative(x) and digits != 0)

  meanings_agree(x)
  body = forty.unsigned(text)
  prove forty.is_numeral(body), forty.tens_of(body) == -places, forty.digits_of(body) == digits
  forty.parts_with_places(digits, places)
  sign_is_found(
    text,
    forty.minus_if(is_negative(x) and digits != 0),
    forty.with_places(digits, places),
  )
  prove forty.mark_in(body) == body.size
  prove forty.unit(0) == whole() * grains()
  prove forty.value(x).abs() * pow10(places) == value(x).abs() * pow10(places) * grains()
}
