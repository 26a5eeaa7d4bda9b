// Compares the package with its plain version on twenty million hard cases of each operation.

import ../tests/agreement
import ../tests/batches { Draws, check_drawn }

const draws: Draws = Draws { seed: 5, batch_count: 200, batch_size: 100_000 }

fn main() -> u8 {
  u8(not check_drawn("operations", draws, agreement.find_disagreement))
}
