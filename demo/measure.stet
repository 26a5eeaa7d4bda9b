// Measures the instrument's errors from outside it, with the processor's 64-bit floats.

import forty { Float40 }
import math { tau }
import ./trig { Angle, full_turn }

// The same number as an F64, which holds every Float40 exactly.
pub fn widened(x: Float40) -> F64 {
  require x.is_finite()

  field = exponent_field(x)
  significand = Int(x.bits() % (1 << 30)) + (min(field, 1) << 30)
  magnitude = F64(significand) * last_place(x)
  if x.is_sign_negative() { -magnitude } else { magnitude }
}

fn exponent_field(x: Float40) -> Int { Int(x.abs().bits() >> 30) }

// What the lowest bit of x is worth.
fn last_place(x: Float40) -> F64 { F64(2).powi(max(exponent_field(x), 1) - 285) }

pub fn radians(angle: Int) -> F64 { F64(angle) * tau / F64(full_turn) }

// The sizes of a series of errors.
pub type Errors { pub readonly count: Int = 0, pub readonly worst: F64 = 0.0, squares: F64 = 0.0 }

pub fn no_errors() -> Errors { Errors {} }

pub fn Errors.add(edit self, error: F64) {
  @count += 1
  @worst = max(@worst, error.abs())
  @squares += error * error
}

// The root mean square. It's a NaN if there's nothing to average.
pub fn Errors.typical(self) -> F64 { (@squares / F64(@count)).sqrt() }

pub data TrigErrors { absolute: Errors, in_last_places: Errors }

// Tries the sine and cosine of every `step`th angle.
pub fn trig_errors(step: Int) -> TrigErrors {
  require step > 0

  var errors = TrigErrors { absolute: no_errors(), in_last_places: no_errors() }
  for angle in 0..full_turn by step {
    (sine, cosine) = trig.sin_cos(angle)
    errors.add(sine, true_sine(angle))
    errors.add(cosine, true_sine(trig.wrapped(angle + trig.quarter_turn)))
  }

  errors
}

fn TrigErrors.add(edit self, computed: Float40, truth: F64) {
  error = widened(computed) - truth
  @absolute.add(error)
  @in_last_places.add(error / last_place(computed))
}

// Even an F64 misses pi by enough to spoil a sine near 180 degrees, so the angle is first folded to
// within 90 degrees of zero.
fn true_sine(angle: Angle) -> F64 {
  if angle <= full_turn / 4 { return radians(angle).sin() }
  radians(if angle < 3 * full_turn / 4 { full_turn / 2 - angle } else { angle - full_turn }).sin()
}
