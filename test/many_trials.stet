// Checks each operation against the exact model on far more operands than the tests have time for.
// An argument sets how many thousands each one gets.

import parallel
import random
import ../tests/trials { Operation }

fn mismatches(operation: Operation, batch: Int) -> List<Text> {
  var rng = random.stream(Int(operation), batch)
  List.filled_by(1000, _ => trials.draw(edit rng, operation)).filter_map(trial => trial.mismatch())
}

fn requested_thousands() -> Size? {
  match Env.args() {
    [] => 200
    [count] => Size.of(try count.to_int())
    else => none
  }
}

fn main() -> u8 {
  batch_count = requested_thousands() else {
    Log.line("usage: many_trials [THOUSANDS]")
    return 2
  }

  batches = List.filled_by(batch_count, batch => batch)
  var failures = 0
  for operation in Operation.all {
    wrong = parallel.map(batches, batch => mismatches(operation, batch)).flat_map(found => found)
    Console.print("{operation}: {wrong.size} of {(batch_count * 1000).with_commas()} are wrong")
    for description in wrong.first_items(5) { Console.print("  {description}") }
    failures += wrong.size
  }

  u8(failures > 0)
}
