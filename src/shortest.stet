// Finding the fewest decimal digits that read back as a number.

part of forty

// The value digits * 10^exponent.
data Short { digits: Int, exponent: Int }

// Of the shortest decimals that round to an ordinary number's encoding, the nearest, with ties to
// even. Its last digit isn't 0.
fn shortest(code: Int) -> Short {
  require 0 < code < infinity_bits

  // These count quarters of a step, which are worth 2^twos. The boundaries are half a step away,
  // except that the steps below a power of two are half as long.
  binade = max(code / hidden_bit - 1, 0)
  middle = 4 * (code - binade * hidden_bit)
  below = middle - if binade > 0 and code % hidden_bit == 0 { 1 } else { 2 }
  twos = binade + least_exponent - 2

  // Start at a decimal place that's worth no more than a quarter step. A boundary itself only reads
  // back as an even encoding.
  tens = 2 - twos * 3 / 10
  var least = (sticky_scaled(below, twos, tens) + code % 2 + 1) / 2
  var most = (sticky_scaled(middle + 2, twos, tens) - code % 2) / 2
  var exponent = -tens

  // The number itself, with a guard bit and a sticky bit.
  var word = sticky_scaled(2 * middle, twos, tens)

  // Drop a digit for as long as one of the candidates ends in 0.
  while (least + 9) / 10 <= most / 10 {
    least = (least + 9) / 10
    most /= 10
    word = (word / 10) | Int(word % 10 != 0)
    exponent += 1
  }

  nearest = (word + 1 + word / 4 % 2) / 4
  Short { digits: nearest.clamp(least, most), exponent }
}

// The whole part of n * 2^twos * 10^tens, with a sticky bit after it for the fraction.
fn sticky_scaled(n: Int, twos: Int, tens: Int) -> Int {
  var wide = Wide.new(n)
  is_inexact = wide.scale(twos, tens)
  2 * wide.to_int() + Int(is_inexact)
}
