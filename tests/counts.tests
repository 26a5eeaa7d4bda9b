import random

fn decimal(count: Int, scale: Scale) -> Text { forty.from_count(count, scale).to_decimal() }

test decimal {
  3_204_117, 1000     => "3204.117"
  0, 1000             => "0"
  -125, 10            => "-12.5"
  1_234_567, 36_000   => "34.29352778"
  -99_999_999, 10_000 => "-9999.9999"
}

fn hexadecimal(count: Int, scale: Scale) -> Text { "{forty.from_count(count, scale)}" }

test hexadecimal {
  3_204_117, 1000              => "0x1.9083be78p+11"
  Int.min_value(), 1           => "-0x1p+63"
  1, Int.max_value()           => "0x1p-63"
  0x8000_0001 * 1000, 1000     => "0x1p+31"  // Each of these two is a tie.
  0x8000_0003 * 1000, 1000     => "0x1.00000008p+31"
  0x8000_0001 * 1000 + 1, 1000 => "0x1.00000004p+31"  // Only the remainder breaks this tie.
}

test "a scale runs from 1 up" {
  expect Scale.of(0) is none and Scale.of(-1000) is none
  expect Scale.of(1) == 1 and Scale.of(Int.max_value()) == Int.max_value()
}

test "at a scale of 1, a count is converted as an integer is" (seed: Int) {
  var rng = random.new(seed)
  for n in [seed, samples.integer(edit rng)] {
    expect forty.from_count(n, 1).bits() == forty.from_int(n).bits()
  }
}

test "edge cases give the exact model's numbers" {
  for scale in edge_scales {
    for size in edge_scales {
      for count in [size, size - 1, -size] { expect wrong_number(count, scale) is none }
    }

    expect wrong_number(Int.min_value(), scale) is none
  }
}

test "hard counts give the exact model's numbers" (seed: Int) {
  var rng = random.new(seed)
  scale = hard_scale(edit rng)
  for count in [seed, hard_count(edit rng, scale)] { expect wrong_number(count, scale) is none }
}
