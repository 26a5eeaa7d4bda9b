// Runs the demo's measurements at their full size, and holds them to the figures in README.md.

import ../demo/measure
import ../demo/survey

fn main() -> u8 {
  report = survey.run(100_000, 40)
  trig = measure.trig_errors(1)
  checks = [
    ("every landmark is fixed", report.misses.count == 100_000),
    ("each is within 3.8 mm of the truth", report.misses.worst < 0.003_8),
    ("the arithmetic costs under 0.01 mm", report.arithmetic.worst < 0.000_01),
    ("sines and cosines are within 6.5e-10", trig.absolute.worst < 6.5e-10),
    ("they're within 1.84 in the last place", trig.in_last_places.worst < 1.84),
  ]

  for (description, holds) in checks {
    Console.print("{if holds { "ok" } else { "FAILED" }}: {description}")
  }

  u8(checks.any(((_, holds)) => not holds))
}
