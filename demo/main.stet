// Surveys a hundred thousand made-up landmarks with a simulated theodolite, and reports its errors.

import ./measure { Errors }
import ./survey { Landmark }
import ./trig

fn main() {
  report = survey.run(100_000, 40)
  Console.print(
    "Fixed {report.misses.count.with_commas()} landmarks from three stations, and failed to fix"
      + " {report.unfixed}. The first few:"
  )

  Console.print(row("", ["east m", "north m", "height m", "range m", "miss mm"]))
  for landmark in report.examples { Console.print(landmark_row(landmark)) }

  Console.print("\n" + row("Position error, in mm", ["worst", "rms"]))
  Console.print(error_row("  against the truth", report.misses, 1e3))
  Console.print(error_row("  from arithmetic alone", report.arithmetic, 1e3))

  errors = measure.trig_errors(1)
  Console.print("\nSine and cosine error, over all {trig.full_turn.with_commas()} angles")
  Console.print(error_row("  in billionths", errors.absolute, 1e9))
  Console.print(error_row("  in last places", errors.in_last_places, 1.0))
}

fn landmark_row(landmark: Landmark) -> Text {
  point = landmark.fix.position
  miss = survey.distance(survey.place_of(point), landmark.truth) * 1e3
  lengths = [point.east, point.north, point.height, landmark.fix.range]
  row("", lengths.map(length => length.to_fixed(3)) + [miss.to_fixed(3)])
}

fn error_row(label: Str, errors: Errors, scale: F64) -> Text {
  row(label, [errors.worst, errors.typical()].map(error => (error * scale).to_fixed(4)))
}

fn row(label: Str, cells: [Text]) -> Text {
  width = if label.is_empty() { 0 } else { 23 }
  label.pad_end(width) + cells.map(cell => cell.pad_start(11)).join("")
}
