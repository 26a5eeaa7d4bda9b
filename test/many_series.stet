// Checks ten million prepared polynomials against Horner's rule.

import ../tests/batches { Draws, check_drawn }
import ../tests/series

const draws: Draws = Draws { seed: 5, batch_count: 100, batch_size: 100_000 }

fn main() -> u8 {
  u8(not check_drawn("polynomials", draws, series.find_wrong_value))
}
