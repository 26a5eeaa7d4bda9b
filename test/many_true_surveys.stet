// Holds the theodolite to the landmark itself on two million surveys whose readings are all true.
// Most have thin crossings or steep sights, so each answer is compared with the model's as well.

import random { Rng }
import ../tests/batches { Draws, check_drawn }
import ../tests/sight_lines
import ../tests/true_readings

const draws: Draws = Draws { seed: 8, batch_count: 100, batch_size: 20_000 }

fn find_fault(edit rng: Rng) -> Text? {
  survey = true_readings.true_survey(edit rng)
  survey.find_harm() else sight_lines.find_wrong_answer(survey.sightings)
}

fn main() -> u8 { u8(not check_drawn("true surveys", draws, find_fault)) }
