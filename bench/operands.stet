// The numbers that the arithmetic is timed on. There are too many of them for the processor to
// learn their branches.

import forty { Float40 }
import random { Rng }

pub const count = 100_000

// The first is the load that the package is tuned for, and the others show what that costs the
// rest.
pub type Spread =
  | ordinary  // From about a millionth to a million.
  | alike     // From 1 to 4, so that most sums carry or cancel.
  | whole     // Integers up to a thousand, so that most answers are exact.
  | tiny      // Subnormal, or nearly so.
  | anything  // Any bits, so that many answers overflow or underflow.

// Numbers of both signs, of which one in 200 is zero.
pub fn numbers(edit rng: Rng, spread: Spread) -> List<Float40> {
  List.filled_by(count, _ => if rng.below(200) == 0 {
    forty.zero
  } else {
    number(edit rng, spread)
  })
}

// The same, except that one in 100 is within a few steps of its partner, or of its negative.
pub fn partners(edit rng: Rng, spread: Spread, others: [Float40]) -> List<Float40> {
  var list = numbers(edit rng, spread)
  for at in 0..count {
    if rng.below(100) == 0 {
      list[at] = with_any_sign(edit rng, forty.from_bits(others[at].bits() ^ u64(rng.below(8))))
    }
  }

  list
}

fn number(edit rng: Rng, spread: Spread) -> Float40 {
  magnitude = match spread {
    :ordinary => forty.from_bits(u64(rng.between(235 << 30, 275 << 30)))
    :alike => forty.from_bits(u64(rng.between(255 << 30, 257 << 30)))
    :whole => forty.from_int(rng.between(1, 1000))
    :tiny => forty.from_bits(u64(rng.below(2 << 30)))
    :anything => forty.from_bits(u64(rng.below(1 << 39)))
  }

  with_any_sign(edit rng, magnitude)
}

fn with_any_sign(edit rng: Rng, x: Float40) -> Float40 {
  if rng.below(2) == 0 { x } else { x.neg() }
}
