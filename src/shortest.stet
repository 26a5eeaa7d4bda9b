// Finding the fewest decimal digits that read back as a number.

part of forty

// The value digits * 10^exponent.
data Short { digits: Int, exponent: Int }
  where 0 <= digits < 100_000_000_000 and -87 <= exponent <= 80

// Of the shortest decimals that round to an ordinary number's encoding, the nearest, with ties to
// even. Its last digit isn't 0.
fn shortest(code: Int) -> Short {
  require 0 < code < infinity_bits
  claim is_nearest_decimal(code, result.digits, result.exponent), result.digits % 10 != 0

  // These count quarters of a step, which are worth 2^twos. The boundaries are half a step away,
  // except that the steps below a power of two are half as long.
  binade = max(code / hidden_bit - 1, 0)
  middle = 4 * (code - binade * hidden_bit)
  below = middle - if binade > 0 and code % hidden_bit == 0 { 1 } else { 2 }
  twos = binade + least_exponent - 2

  // Start at a decimal place that's worth no more than a quarter step. A boundary itself only reads
  // back as an even encoding.
  tens = fine_enough_places(twos)
  low = sticky_scaled(below, twos, tens)
  high = sticky_scaled(middle + 2, twos, tens)
  proof boundaries_stay_apart(low, high, below, middle + 2, twos, tens)
  var least = (low + code % 2 + 1) / 2, most = (high - code % 2) / 2, dropped = 0

  // The number itself, with a guard bit and a sticky bit.
  var word = sticky_scaled(2 * middle, twos, tens)

  // Drop a digit for as long as one of the candidates ends in 0. The second test implies the
  // first, which lets a caller's `stet add` see that the loop ends without proving any claims.
  while most >= 10 and (least + 9) / 10 <= most / 10 {
    invariant 0 < least <= most < 1 << 49, most < (most - least + 3) * (1 << 31)
    invariant low + code % 2 <= 2 * least * pow10(dropped),
      2 * most * pow10(dropped) <= high - code % 2
    invariant 0 <= dropped <= 15, 0 <= word < 1 << 50
    decreases most

    proof {
      mul_monotonic(least, (least + 9) / 10 * 10, pow10(dropped))
      mul_monotonic(most / 10 * 10, most, pow10(dropped))
      mul_monotonic(1, most, pow10(dropped))
      prove pow10(15) > 1 << 49 by { unfold pow10(15) 16 }
    }

    least = (least + 9) / 10
    most /= 10
    word = (word / 10) | Int(word % 10 != 0)
    dropped += 1
  }

  // At a power of two, the nearest decimal of this length may be past the lower boundary.
  nearest = (word + 1 + word / 4 % 2) / 4
  digits = nearest.clamp(least, most)
  proof {
    boundaries_in_quarters(code, binade, below, middle + 2)
    mul_monotonic(least, digits, pow10(dropped))
    mul_monotonic(digits, most, pow10(dropped))
    candidate_reads_back(code, digits * pow10(dropped), low, high, below, middle + 2, twos, tens)
    zeros_become_an_exponent(code, digits, dropped, -tens)
  }

  Short { digits, exponent: dropped - tens }
}

// A count of decimal places whose last is worth no more than 2^twos. A bit is log10(2) of a digit,
// or a little over 3/10. That leaves the estimate up to 0.3 of a place short for the smallest
// numbers, and the division drops up to 0.9 more, so it takes two spare places.
inline fn fine_enough_places(twos: Int) -> Int {
  require -286 <= twos <= 223

  spare_places = 2
  spare_places - twos * 3 / 10
}

// Whether twos is a quarter step's exponent, and tens is what `fine_enough_places` has to give.
spec fn is_fine_enough(twos: Int, tens: Int) -> Bool {
  -286 <= twos <= 223 and tens == 2 - twos * 3 / 10
}

spec fn is_sticky_scaled(word: Int, n: Int, twos: Int, tens: Int) -> Bool {
  opaque

  word >= 0 and is_floor(word / 2, word % 2 == 1, n * power(twos, tens), power(-twos, -tens))
}

// The whole part of n * 2^twos * 10^tens, with a sticky bit after it for the fraction.
fn sticky_scaled(n: Int, twos: Int, tens: Int) -> Int {
  proved require 0 < n <= 1 << 34, is_fine_enough(twos, tens)
  claim is_sticky_scaled(result, n, twos, tens), 2 * n <= result < 1 << 50

  var wide = Wide.new(n)
  proof scaled_number_is_a_word(n, twos, tens)
  is_inexact = wide.scale(twos, tens)
  2 * wide.to_int() + Int(is_inexact)
}
