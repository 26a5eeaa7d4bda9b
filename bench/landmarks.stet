// Has the theodolite fix a hundred thousand landmarks, from three sightings each.

import random
import ../demo/survey
import ../demo/theodolite { Fix, Sighting }
import ./stopwatch { mixed, time_passes }

const count = 100_000

pub fn run() {
  var rng = random.new(40), sightings = List<Sighting>()
  sightings.reserve(3 * count)
  while sightings.size < 3 * count {
    seen = survey.sightings_of(survey.random_landmark(edit rng))
    if seen.size == 3 { sightings.extend(seen) }
  }

  var checksum: u64 = 0
  times = time_passes(_ => {
    for three in sightings.chunks(3) {
      fix = theodolite.locate(three) catch _ { panic("every landmark of this survey has a fix") }
      checksum = mixed(checksum, digest(fix))
    }
  })

  stopwatch.report("a landmark", count, times, checksum)
  Console.print("The survey took {times.sum(time => time.float_seconds()).to_fixed(2)} s.")
}

fn digest(fix: Fix) -> u64 {
  fix.position.east.bits()
    + fix.position.north.bits()
    + fix.position.height.bits()
    + fix.range.bits()
}
