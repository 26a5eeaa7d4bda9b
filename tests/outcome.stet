// What comes of asking a theodolite for a fix, in a form that compares bit for bit.

import ../demo/theodolite { Fix, NoFix, Point }

// A fix is held as the bits of its east, north, height and range.
pub type Outcome = fixed([u64; 4]) | refused(NoFix)

pub fn outcome_of(attempt: fn() -> Fix fails NoFix) -> Outcome {
  fixed(attempt()) catch reason { Outcome.refused(reason) }
}

pub fn fixed(fix: Fix) -> Outcome {
  Point { east, north, height } = fix.position
  :fixed([east.bits(), north.bits(), height.bits(), fix.range.bits()])
}
