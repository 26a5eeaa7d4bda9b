// Checks the refusals of two million pairs of bearings, most of which only just meet or only just
// don't. It checks the fixes from as many more.

import ../tests/batches { Draws, check_drawn }
import ../tests/bearings

const draws: Draws = Draws { seed: 6, batch_count: 100, batch_size: 20_000 }

fn main() -> u8 {
  refusals_pass = check_drawn("refusals", draws, bearings.find_misjudgment)
  fixes_pass = check_drawn("fixes", Draws { ..draws, seed: 9 }, bearings.find_wrong_fix)
  u8(not (refusals_pass and fixes_pass))
}
