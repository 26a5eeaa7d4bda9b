// Tests of the stations that `locate` is given. Each of its three jobs has tests beside its part.

import ./theodolite/helpers { angle, degree, is_at, sighting, three_sightings }

test "a station on a map grid is put at the nearest number" {
  point = point_from_millimeters(5_400_000_010, 5_400_000_123, 3_204_117)
  expect [point.east, point.north, point.height].map(x => x.to_fixed(4))
    == ["5400000.0117", "5400000.1211", "3204.1170"]
}

// The readings are true from the stations' exact millimeters, which a map grid's numbers can't
// hold.
test "a small survey on a map grid needs a local origin" {
  on_grid = [
    sighting((500_007.34, 5_400_013.433, 1.105), angle(52, 22, 195), angle(50, 26, 92)),
    sighting((500_010.197, 5_400_015.4, 0.387), angle(236, 55, 45), angle(41, 22, 279)),
  ]

  expect locate(on_grid) fails :readings_disagree

  local = [
    sighting((7.34, 13.433, 1.105), on_grid[0].bearing, on_grid[0].elevation),
    sighting((10.197, 15.4, 0.387), on_grid[1].bearing, on_grid[1].elevation),
  ]

  expect is_at(locate(local), (8.226, 14.116, 2.459))
}

test "any station that isn't at a finite position is out of range, whatever the bearings" {
  (a, b, c) = each((45, 315, 180), (46, 315, 180), (225, 135, 45), (0, 0, 0))
  var sightings = three_sightings(a * degree, b * degree, c * degree)
  bad = each(forty.nan, forty.infinity, forty.infinity.neg())
  edit station = sightings[each(0..3)].station
  match each(0..3) {
    0 => station.east = bad
    1 => station.north = bad
    else => station.height = bad
  }

  expect locate(sightings) fails :out_of_range
}
