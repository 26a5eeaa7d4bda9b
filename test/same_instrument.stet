// Compares the instrument with its plain version on every angle, and on 400,000 sets of sightings.

import parallel
import random
import ../demo/trig { full_turn }
import ../tests/instrument

const batch_count = 100

fn batch_agrees(batch: Int) -> Bool {
  for angle in batch..full_turn by batch_count {
    if not instrument.angle_agrees(angle) { return false }
  }

  var rng = random.stream(5, batch)
  for _ in 0..2000 {
    if instrument.find_wrong_fix(edit rng) is not none { return false }
  }

  true
}

fn main() -> u8 {
  batches = List.filled_by(batch_count, batch => batch)
  wrong = parallel.map(batches, batch_agrees).count(agrees => not agrees)
  Console.print("{wrong} of {batch_count} batches disagree with the plain instrument")
  u8(wrong > 0)
}
