import forty { Comparison }
import random
import ./exact
import ./samples

fn check(a: Int, b: Int) {
  expected: Comparison = match exact.compare(a, b) {
    none => :unordered
    some(0) => :equal
    some(sign) => if sign < 0 { :less } else { :greater }
  }

  x = forty.from_bits(u64(a))
  y = forty.from_bits(u64(b))
  expect x.compare(y) == expected
  expect x.is_equal(y) == (expected == :equal)
  expect x.is_less(y) == (expected == :less)
  expect x.is_at_most(y) == (expected == :less or expected == :equal)
}

test "the zeros are equal, and a NaN isn't even equal to itself" {
  expect forty.zero.is_equal(forty.zero.neg())
  expect forty.nan.compare(forty.nan) == :unordered
  expect forty.infinity.neg().is_less(forty.largest.neg())
}

test "every pair of edge cases compares as its exact values do" {
  for a in samples.edges {
    for b in samples.edges { check(a, b) }
  }
}

test "random pairs compare as their exact values do" (seed: Int) {
  var rng = random.new(seed)
  for _ in 0..50 { check(samples.number(edit rng), samples.number(edit rng)) }
}
