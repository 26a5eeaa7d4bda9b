const draws: Draws = Draws { seed: 1, batch_count: 3, batch_size: 10 }

fn printed() -> List<Text> { Console.print.calls.map(call => "{call.args.t}") }

test "a run with no fault passes" {
  expect check_drawn("numbers", draws, (edit _) => none)
  expect printed() == ["0 of 3 batches of numbers have a fault"]
}

test "a fault in the very last case fails the run, and is printed" {
  var stream = random.stream(1, 2)
  last = List.filled_by(10, _ => stream.below(1 << 40))[9]
  expect not check_drawn("numbers", draws, (edit rng) => {
    if rng.below(1 << 40) == last { "it drew {last}" } else { none }
  })

  expect printed() == ["1 of 3 batches of numbers have a fault", "  it drew {last}"]
}
