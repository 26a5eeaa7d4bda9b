// Compares the instrument with its plain version on every angle, and on 400,000 sets of sightings.

import ../demo/trig { full_turn }
import ../tests/batches { Draws, check, check_drawn }
import ../tests/instrument

const batch_count = 100

// Each draw is two sets of sightings.
const draws: Draws = Draws { seed: 5, batch_count, batch_size: 2000 }

fn find_wrong_angle(batch: Int) -> Text? {
  for angle in batch..full_turn by batch_count {
    if not instrument.angle_agrees(angle) { return "the sine or cosine of {angle} differs" }
  }

  none
}

fn main() -> u8 {
  angles_pass = check("angles", batch_count, find_wrong_angle)
  sightings_pass = check_drawn("sightings", draws, instrument.find_wrong_fix)
  u8(not (angles_pass and sightings_pass))
}
