// Compares a prepared polynomial with a `mul_add` for each coefficient.

import forty { Float40, Polynomial }
import random { Rng }
import ./samples

// Tries one polynomial, and describes it if a value is wrong.
pub fn find_wrong_value(edit rng: Rng) -> Text? {
  match rng.below(10) {
    0 => try_degree<1>(edit rng)
    1 => try_degree<2>(edit rng)
    2 => try_degree<4>(edit rng)
    3 => try_degree<6>(edit rng)
    4 => try_degree<12>(edit rng)
    else => try_degree<3>(edit rng)
  }
}

// Each term is from 0 to 70 binades above the one before, so these fall on both sides of each limit
// of the quick path. Many coefficients are powers of two, or make ties. One bad step sends the
// whole series the slow way, so a long one has fewer chances of that at each.
fn try_degree<degree>(edit rng: Rng) -> Text? {
  power = rng.between(-20, 3)
  var exponent = rng.between(0, 500), coefficients = [forty.zero; degree]
  leading = with_exponent(edit rng, exponent)
  for edit coefficient in coefficients {
    is_risky = rng.below(degree) < 3
    exponent += power
      + if is_risky {
        rng.between(0, if rng.below(4) == 0 { 70 } else { 12 })
      } else {
        rng.between(6, 12)
      }

    coefficient = with_exponent(edit rng, exponent)
  }

  x = with_exponent(edit rng, 255 + power)
  polynomial = Polynomial.new(leading, coefficients)
  pair = [x, with_exponent(edit rng, 255 + power + rng.between(-1, 1))]
  expected = pair.map(at => horner(leading, coefficients, at).bits())
  alone = polynomial.at(x).bits()
  together = polynomial.at_each(pair).map(y => y.bits())
  if alone == expected[0] and together == expected { return none }
  "{leading} and {coefficients} at {pair} gave {alone} alone and {together} together,"
    + " and not {expected}"
}

fn with_exponent(edit rng: Rng, exponent: Int) -> Float40 {
  forty.from_bits(u64(samples.with_exponent(edit rng, exponent)))
}

fn horner(leading: Float40, coefficients: [Float40], x: Float40) -> Float40 {
  var total = leading
  for coefficient in coefficients { total = total.mul_add(x, coefficient) }
  total
}
