fn decimal(count: Int, scale: Scale) -> Text { forty.from_count(count, scale).to_decimal() }

test decimal {
  3_204_117, 1000     => "3204.117"
  0, 1000             => "0"
  -125, 10            => "-12.5"
  1_234_567, 36_000   => "34.29352778"
  -99_999_999, 10_000 => "-9999.9999"
}

fn hexadecimal(count: Int, scale: Scale) -> Text { "{forty.from_count(count, scale)}" }

test hexadecimal {
  3_204_117, 1000              => "0x1.9083be78p+11"
  Int.min_value(), 1           => "-0x1p+63"
  1, Int.max_value()           => "0x1p-63"
  0x8000_0001 * 1000, 1000     => "0x1p+31"  // Each of these two is a tie.
  0x8000_0003 * 1000, 1000     => "0x1.00000008p+31"
  0x8000_0001 * 1000 + 1, 1000 => "0x1.00000004p+31"  // Only the remainder breaks this tie.
}

test "a scale runs from 1 up" {
  expect Scale.of(0) is none and Scale.of(-1000) is none
  expect Scale.of(1) == 1 and Scale.of(Int.max_value()) == Int.max_value()
}

test "at a scale of 1, a count is converted as an integer is" (seed: Int) {
  var rng = random.new(seed)
  for n in [seed, samples.integer(edit rng)] {
    expect forty.from_count(n, 1).bits() == forty.from_int(n).bits()
  }
}

test "edge cases give the exact model's numbers" {
  for scale in edge_scales {
    for size in edge_scales {
      for count in [size, size - 1, -size] { expect wrong_number(count, scale) is none }
    }

    expect wrong_number(Int.min_value(), scale) is none
  }
}

test "hard counts give the exact model's numbers" (seed: Int) {
  var rng = random.new(seed)
  scale = hard_scale(edit rng)
  for count in [seed, hard_count(edit rng, scale)] { expect wrong_number(count, scale) is none }
}

fn count_of(text: Str, scale: Scale) -> Int? {
  (forty.from_decimal(text) else panic("it's well formed")).round_to_count(scale)
}

test count_of {
  "34.29352778", 36_000     => 1_234_567
  "-9999.9999", 10_000      => -99_999_999
  "3204.117", 1000          => 3_204_117
  "3204.117", 100           => 320_412
  "3204.117", 1             => 3204
  "90", 36_000              => 3_240_000
  "0.125", 100              => 12
  "0.375", 100              => 38
  "-2.5", 1                 => -2
  "-0.0004", 1000           => 0
  "-0", 1000                => 0
  "3e-86", 1000             => 0
  "inf", 1000               => none
  "-inf", 1000              => none
  "nan", 1000               => none
  "1e17", 1000              => none
  "1e19", 1                 => none
  "-9223372036854775808", 1 => Int.min_value()
}

test "a count keeps bits that a number couldn't hold" {
  expect count_of("1", Int.max_value()) == Int.max_value()
  expect count_of("5400000.125", 1000) == 5_400_000_125
}

test "it's the rounded count that has to fit" {
  // 3 * 0x5555_5555_5555_5555 is 2^64 - 1, and 274,177 * 67,280,421,310,721 is 2^64 + 1.
  expect count_of("1.5", 0x5555_5555_5555_5555) is none
  expect count_of("-1.5", 0x5555_5555_5555_5555) == Int.min_value()
  expect count_of("-137088.5", 67_280_421_310_721) == Int.min_value()
  expect count_of("-137088.5", 67_280_421_310_722) is none
}

test "at a scale of 1, a number is rounded as it is to an integer" (seed: Int) {
  var rng = random.new(seed)
  for bits in samples.edges + [hard_number(edit rng, 1)] {
    x = forty.from_bits(u64(bits))
    expect x.round_to_count(1) == x.round_to_int()
  }
}

test "edge cases give the exact model's counts" {
  for scale in edge_scales {
    for bits in samples.edges { expect wrong_count(bits, scale) is none }
  }
}

test "hard numbers give the exact model's counts" (seed: Int) {
  var rng = random.new(seed)
  scale = hard_scale(edit rng)
  for _ in 0..10 {
    expect wrong_count(hard_number(edit rng, scale), scale) is none
  }
}

test "a count of up to 100 million comes back unchanged" (seed: Int) {
  var rng = random.new(seed)
  for scale in edge_scales + [hard_scale(edit rng)] {
    for count in [-100_000_000, 100_000_000, rng.between(-100_000_000, 100_000_000)] {
      expect forty.from_count(count, scale).round_to_count(scale) == count
    }
  }
}

test "a count in the billions may not come back unchanged" {
  expect forty.from_count(5_400_000_123, 1000).round_to_count(1000) == 5_400_000_121
}
