// Checks what the theodolite makes of two million sets of sightings, at every scale. Many have a
// blunder, or a sight line that misses by about the allowance.

import random { Rng }
import ../tests/batches { Draws, check_drawn }
import ../tests/sight_lines

const draws: Draws = Draws { seed: 7, batch_count: 100, batch_size: 20_000 }

fn find_fault(edit rng: Rng) -> Text? {
  sight_lines.find_wrong_answer(sight_lines.hard_survey(edit rng))
}

fn main() -> u8 { u8(not check_drawn("hard surveys", draws, find_fault)) }
