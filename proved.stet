// The package's laws. This file is only here for its proofs, and users can't import it.

import ./forty { Bits, Comparison, Float40, Polynomial }

// A number's true value, as a count of the smallest subnormal. This is the format's definition. An
// infinity comes out beyond every finite number.
spec fn value(x: Float40) -> Int {
  magnitude = unsigned_value(Int(x.bits()) % (1 << 39) / (1 << 30), Int(x.bits()) % (1 << 30))
  if x.bits() >= 1 << 39 { -magnitude } else { magnitude }
}

spec fn unsigned_value(exponent: Int, fraction: Int) -> Int {
  if exponent <= 0 { fraction } else { ((1 << 30) + fraction) * (1 << (exponent - 1)) }
}

spec fn is_finite(x: Float40) -> Bool { Int(x.bits()) % (1 << 39) < 511 << 30 }
spec fn is_nan(x: Float40) -> Bool { Int(x.bits()) % (1 << 39) > 511 << 30 }

pub proof fn every_encoding_is_kept(bits: Bits) { claim forty.from_bits(bits).bits() == bits }

pub proof fn comparison_goes_by_value(a: Float40, b: Float40) {
  claim (a.compare(b) is :unordered) == (is_nan(a) or is_nan(b))
  claim if not (is_nan(a) or is_nan(b)) {
    (a.compare(b) is :less) == (value(a) < value(b))
      and (a.compare(b) is :equal) == (value(a) == value(b))
      and a.is_less(b) == (value(a) < value(b))
      and a.is_equal(b) == (value(a) == value(b))
      and a.is_at_most(b) == (value(a) <= value(b))
  } else {
    not (a.is_less(b) or a.is_equal(b) or a.is_at_most(b))
  }

  x = Int(a.bits()) % (1 << 39)
  y = Int(b.bits()) % (1 << 39)
  encodings_are_in_order(x, y)
}

proof fn encodings_are_in_order(x: Int, y: Int) {
  require x >= 0, y >= 0
  claim if x < y {
    unsigned_value(x / (1 << 30), x % (1 << 30)) < unsigned_value(y / (1 << 30), y % (1 << 30))
  }
}

pub proof fn only_equal_numbers_differ_by_zero(a: Float40, b: Float40) {
  require is_finite(a), is_finite(b)
  claim (value(a.sub(b)) == 0) == (value(a) == value(b))

  comparison_goes_by_value(a, b)
  prove a.sub(b).is_zero() == a.is_equal(b)
  only_zeros_have_no_value(a.sub(b))
}

proof fn only_zeros_have_no_value(x: Float40) { claim (value(x) == 0) == x.is_zero() }

pub proof fn a_nan_is_never_lost(x: Float40, a: Float40, b: Float40) {
  require is_nan(x)
  claim is_nan(x.add(a)), is_nan(a.add(x)), is_nan(x.sub(a)), is_nan(a.sub(x))
  claim is_nan(x.mul(a)), is_nan(a.mul(x)), is_nan(x.div(a)), is_nan(a.div(x)), is_nan(x.sqrt())
  claim is_nan(x.mul_add(a, b)), is_nan(a.mul_add(x, b)), is_nan(a.mul_add(b, x))
}

pub proof fn only_finite_numbers_become_integers(x: Float40) {
  require not is_finite(x)
  claim x.to_int() is none, x.round_to_int() is none
}

pub data Answers { numbers: [Float40; 9], order: Comparison, tests: [Bool; 3], integers: [Int?; 2] }

// This does every operation, so that its claims cover them all.
pub fn operations_are_safe(a: Float40, b: Float40, c: Float40, n: Int) -> Answers {
  claim never allocates
  claim terminates
  claim never panics

  Answers {
    numbers: [
      a.add(b),
      a.sub(b),
      a.mul(b),
      a.div(b),
      a.mul_add(b, c),
      a.sqrt(),
      a.neg(),
      a.abs(),
      forty.from_int(n),
    ],
    order: a.compare(b),
    tests: [a.is_equal(b), a.is_less(b), a.is_at_most(b)],
    integers: [a.to_int(), a.round_to_int()],
  }
}

// That a polynomial never panics is left to the tests.
pub fn polynomials_are_safe(a: Float40, b: Float40, c: Float40, x: Float40) -> Float40 {
  claim never allocates
  claim terminates

  Polynomial.new(a, [b, c]).at(x)
}
