import forty { Float40, Polynomial }
import random
import ./samples
import ./series

fn number(bits: Int) -> Float40 { forty.from_bits(u64(bits)) }

test "the coefficients run from the highest power down" {
  // x^2 - 3x + 5
  quadratic = Polynomial.new(forty.one, [forty.from_int(-3), forty.from_int(5)])
  expect quadratic.at(forty.from_int(10)).to_int() == 75
  expect "{quadratic.at(forty.one.div(forty.from_int(16)))}" == "0x1.344p+2"
}

test "a polynomial of degree 0 is its one coefficient" {
  constant = number(each(samples.edges))
  expect Polynomial<0>.new(constant, []).at(forty.one).bits() == constant.bits()
}

test "edge cases go by Horner's rule" {
  x = number(each(samples.edges))
  for a in samples.edges {
    for b in samples.edges {
      expect Polynomial.new(number(a), [number(b)]).at(x).bits()
        == number(a).mul_add(x, number(b)).bits()
    }
  }
}

test "a series goes by Horner's rule" (seed: Int) {
  var rng = random.new(seed)
  for _ in 0..20 { expect series.find_wrong_value(edit rng) is none }
}
