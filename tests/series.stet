// Compares a prepared polynomial with a `mul_add` for each coefficient.

import forty { Float40, Polynomial }
import random { Rng }
import ./samples

// Each term is from 0 to 70 binades above the one before, so these fall on both sides of each limit
// of the quick path. Many coefficients are powers of two, or make ties.
pub fn random_series_agrees(edit rng: Rng) -> Bool {
  power = rng.between(-20, 3)
  var exponent = rng.between(0, 500), terms = [forty.zero; 4]
  for edit term in terms {
    term = with_exponent(edit rng, exponent)
    exponent += power + rng.between(0, if rng.below(4) == 0 { 70 } else { 12 })
  }

  x = with_exponent(edit rng, 255 + power)
  polynomial = Polynomial.new(terms[0], [terms[1], terms[2], terms[3]])
  pair = [x, with_exponent(edit rng, 255 + power + rng.between(-1, 1))]
  polynomial.at(x).bits() == horner(terms, x).bits()
    and polynomial.at_each(pair).map(y => y.bits()) == pair.map(at => horner(terms, at).bits())
}

fn with_exponent(edit rng: Rng, exponent: Int) -> Float40 {
  forty.from_bits(u64(samples.with_exponent(edit rng, exponent)))
}

fn horner(terms: [Float40; 4], x: Float40) -> Float40 {
  terms[0].mul_add(x, terms[1]).mul_add(x, terms[2]).mul_add(x, terms[3])
}
