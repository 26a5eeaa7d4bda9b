import forty { Float40, Places }
import random
import ./decimals { wrong_fixed, wrong_shortest }
import ./samples

fn number(text: Str) -> Float40 { forty.from_decimal(text) else panic("it's well formed") }

fn fixed(text: Str, places: Places) -> Text { number(text).to_fixed(places) }

test fixed {
  "0.125", 2         => "0.12"
  "0.375", 2         => "0.38"
  "2.5", 0           => "2"
  "-0.5", 0          => "0"
  "1099511627776", 0 => "1099511627776"
  "499.9999998", 3   => "500.000"
  "999.9996", 3      => "1000.000"
  "-0.0004", 3       => "0.000"
  "-0.0006", 3       => "-0.001"
  "-0", 1            => "0.0"
  "1.0005", 3        => "1.001"
  "5400000.123", 3   => "5400000.121"
  "0.1", 12          => "0.099999999977"
  "-inf", 3          => "-inf"
  "nan", 3           => "nan"
}

expect "{number("499.9999998")}" == "0x1.f3fffffcp+8"

test "a tie goes to the same even number as an integer, as a count and at 0 places" {
  (text, even) = each(("-6.5", -6), ("-7.5", -8), ("0.5", 0))
  expect number(text).round_to_int() == even
  expect number(text).round_to_count(1) == even
  expect fixed(text, 0) == "{even}"
}

test "places run from 0 to 300" {
  expect [-1, 0, 300, 301].map(count => Places.of(count) is not none) == [false, true, true, false]
}

test "edge cases are written to fixed places as the exact model writes them" {
  places = each(0, 1, 3, 85, 86, 283, 284, 300)
  for bits in samples.edges { expect wrong_fixed(bits, places) == none }
}

test "random numbers are written to fixed places as the exact model writes them" (seed: Int) {
  var rng = random.new(seed)
  for _ in 0..20 {
    bits = samples.number(edit rng)
    expect wrong_fixed(bits, decimals.hard_places(edit rng, bits)) == none
  }
}

// Tries spaces that are too small, just enough and more than enough.
fn check_spaces(text: Str, write: fn(edit [u8]) -> Size?) {
  for room in [0, text.size - 1, text.size, text.size + 3] {
    var space = List.filled(room, u8('#'))
    fits = room >= text.size
    expect write(edit space) == if fits { text.size } else { none }
    expect space.utf8() == (if fits { text } else { "" }).pad_end(room, '#')
  }
}

test "fixed places go at the start of a space, or not at all" (bits: forty.Bits, places: Places) {
  x = forty.from_bits(bits)
  check_spaces(x.to_fixed(places), (edit space) => x.write_fixed(places, edit space))
}

test "minus the largest number to 300 places just fills the space that's always enough" {
  var space = [u8(0); forty.max_fixed_size]
  expect forty.largest.neg().write_fixed(300, edit space) == 380 and space.size == 380
}

fn shortest(text: Str) -> Text { number(text).to_decimal() }

test shortest {
  "3204.117"       => "3204.117"
  "0.1"            => "0.1"
  "5400000.05"     => "5400000.05"
  "+.5"            => "0.5"
  "5."             => "5"
  "-0012.50E+1"    => "-125"
  "0"              => "0"
  "-0"             => "-0"
  "-INF"           => "-inf"
  "-NaN"           => "nan"
  "268435456.25"   => "268435456.2"  // Each of these two is a tie.
  "268435456.75"   => "268435456.8"
  "17592186044416" => "1.759218605e13"  // The nearer 1.759218604e13 isn't 2^44 when it's read.
  "1099511627776"  => "1.099511628e12"
  "1e9"            => "1000000000"
  "9999999999"     => "1e10"
  "0.0001"         => "0.0001"
  "0.00001"        => "1e-5"
}

expect forty.largest.to_decimal() == "1.157920892e77"
expect forty.smallest.to_decimal() == "3e-86"
expect forty.one.div(forty.from_int(3)).to_decimal() == "0.3333333333"
expect number("0.1").add(number("0.2")).to_decimal() == "0.2999999998"

test "edge cases and the smallest numbers have the exact model's shortest form" {
  for bits in samples.edges { expect wrong_shortest(bits) == none }
  for bits in 0..40 { expect wrong_shortest(bits) == none }
}

test "hard numbers have the exact model's shortest form" (seed: Int) {
  var rng = random.new(seed)
  for _ in 0..5 {
    expect wrong_shortest(decimals.hard_number(edit rng)) == none
  }
}

test "at every exponent, the numbers around a power of two read back from their shortest form" {
  for field in 1..=511 {
    for bits in (field << 30) - 2..=min((field << 30) + 2, 511 << 30) {
      expect number(forty.from_bits(u64(bits)).to_decimal()).bits() == bits
    }
  }
}

test "the shortest form goes at the start of a space, or not at all" (bits: forty.Bits) {
  for x in [number("3204.117"), forty.infinity.neg(), forty.nan, forty.from_bits(bits)] {
    check_spaces(x.to_decimal(), (edit space) => x.write_decimal(edit space))
  }
}

test "a shortest form can just fill the space that's always enough" {
  var space = [u8(0); forty.max_decimal_size]
  expect number("-0.00010000000003").write_decimal(edit space) == 17 and space.size == 17
}
