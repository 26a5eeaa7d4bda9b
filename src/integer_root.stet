// The square root of a 64-bit integer, by multiplications alone. The standard library's isqrt won't
// do, since it starts from a hardware float. test/every_root.stet tries each radicand that a
// Float40 can give, so run that after any change to the widths here.

pub type Radicand = u64 where it >= 1 << 62

// Below, m is the radicand divided by 2^64, so it's from 1/4 to 1. This table has 2^15 / sqrt(m)
// for the middle of each 512th of that scale.
const seeds: List<u16> = List.filled_by(384, i => seed(128 + i))

fn seed(interval: Int) -> u16 {
  square = (1 << 40) / (2 * interval + 1)
  u16(Int(1 << 16).partition_point(root => root * root <= square) - 1)
}

// Returns the root, rounded down, and what's left of the radicand.
pub inline fn root_and_remainder(n: Radicand) -> (u64, u64) {
  // A step of Newton's method takes 1 / sqrt(m) from 9 good bits to 17, now scaled by 2^30. The
  // step errs low, and m is rounded up to keep it so, which keeps each remainder from going
  // negative.
  rough = u64(seeds[(n >> 55) - 128])
  m = (n >> 34) + 1
  reciprocal = (rough * (((3 << 60) - m * (rough * rough)) >> 30)) >> 16

  // m / sqrt(m) is the root to 17 bits, and a second step leaves it at most 1 too low.
  estimate = ((n >> 32) * reciprocal) >> 30
  close = estimate + ((((n - estimate * estimate) >> 20) * reciprocal) >> 43)
  root = close + u64(n - close * close > 2 * close)
  (root, n - root * root)
}
