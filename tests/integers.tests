import forty
import random
import ./exact
import ./samples

fn converted(n: Int) -> Text { "{forty.from_int(n)}" }

test converted {
  0                     => "0x0p+0"
  -3                    => "-0x1.8p+1"
  0x7fff_ffff           => "0x1.fffffffcp+30"
  0x8000_0001           => "0x1p+31"  // Each of these two is a tie.
  0x8000_0003           => "0x1.00000008p+31"
  0x4000_0000_8000_0001 => "0x1.00000004p+62"  // Only the sticky bit breaks this tie.
  Int.max_value()       => "0x1p+63"
  Int.min_value()       => "-0x1p+63"
}

test "to_int drops the fraction, and round_to_int takes ties to even" {
  two_and_a_half = forty.from_bits(0x40_1000_0000)
  three_and_a_half = forty.from_bits(0x40_3000_0000)
  expect two_and_a_half.round_to_int() == 2 and three_and_a_half.round_to_int() == 4
  expect three_and_a_half.to_int() == 3 and three_and_a_half.neg().to_int() == -3
}

test "a number that doesn't fit an Int gives none" {
  two_to_the_63 = forty.from_int(Int.max_value())
  for x in [two_to_the_63, forty.largest, forty.infinity, forty.infinity.neg(), forty.nan] {
    expect x.to_int() is none and x.round_to_int() is none
  }

  expect two_to_the_63.neg().to_int() == Int.min_value()
}

test "every 32-bit integer comes back unchanged" (n: i32) { expect forty.from_int(n).to_int() == n }

test "integers are rounded as the exact model rounds them" (seed: Int) {
  var rng = random.new(seed)
  for n in [seed, samples.integer(edit rng), samples.integer(edit rng)] {
    expect forty.from_int(n).bits() == exact.from_int(n)
  }
}

fn check_to_int(bits: Int) {
  x = forty.from_bits(u64(bits))
  expect x.to_int() == exact.to_int(bits, :down)
  expect x.round_to_int() == exact.to_int(bits, :half_even)
}

test "edge cases convert to the exact model's integers" {
  for bits in samples.edges { check_to_int(bits) }
}

test "random numbers convert to the exact model's integers" (seed: Int) {
  var rng = random.new(seed)
  for _ in 0..50 { check_to_int(samples.number(edit rng)) }
}
