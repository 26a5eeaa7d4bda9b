test "any survey fixes every landmark to within a centimeter" (seed: Int) {
  report = run(100, seed)
  expect report.unfixed == 0 and report.misses.count == 100
  expect 0.0 < report.misses.worst < 0.01
  expect 0.0 < report.arithmetic.worst < 0.000_05
}

test "a landmark right above a station is fixed from the other two" {
  truth = Place { east: 0.0, north: 0.0, height: 250.0 }
  sightings = sightings_of(truth)
  expect sightings.size == 2
  expect distance(place_of(theodolite.locate(sightings).position), truth) < 0.01
}

test "a tall landmark beside a station gets its height from a flatter sight" {
  truth = Place { east: 0.3, north: -0.2, height: 300.0 }
  fix = theodolite.locate(sightings_of(truth))
  expect distance(place_of(fix.position), truth) < 0.01
}
