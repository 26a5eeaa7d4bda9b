// Tests of how `locate` holds a fix to every sight line.

import ./helpers { angle, arcsecond, degree, is_at, sighting, three_sightings }

test "three bearings that agree give a fix" {
  expect is_at(locate(three_sightings(45 * degree, 315 * degree, 180 * degree)), (500, 500, 0))
}

test "a bearing that's misread by a degree is refused" {
  expect locate(three_sightings(46 * degree, 315 * degree, 180 * degree)) fails :readings_disagree
}

test "a spare bearing that points away from the landmark is refused" {
  expect locate(three_sightings(45 * degree, 315 * degree, 0)) fails :readings_disagree
}

test "two sightings have to agree on the height" {
  pair = [sighting((0, 0, 0), 45 * degree), sighting((1000, 0, 0), 315 * degree, degree)]
  expect locate(pair) fails :readings_disagree
}

test "a spare sighting's elevation has to agree too" {
  in_line = [sighting((0, 0, 0), 90 * degree), sighting((1000, 0, 0), 270 * degree, 45 * degree)]
  across = sighting((400, 300, 0), 180 * degree)
  expect locate([in_line[0], in_line[1], across]) fails :readings_disagree
}

test "if the squarest pair diverges and another meets behind a station, the readings disagree" {
  expect locate(three_sightings(225 * degree, 315 * degree, 180 * degree)) fails :readings_disagree
}

test "two steep sights that are passed over as a pair are each still checked" {
  east = sighting((0.1, 0, 0), 270 * degree, angle(89, 58, 512))
  misread = sighting((0, 0.1, 0), 180 * degree, angle(89, 50, 0))
  far = sighting((300, 300, 0), 225 * degree, angle(35, 15, 518))
  expect locate([east, misread, far]) fails :readings_disagree
}

test "at a kilometer, a sight line may miss by 116 mm but not by 126" {
  near = three_sightings(45 * degree, 315 * degree, 180 * degree + 24 * arcsecond)
  wide = three_sightings(45 * degree, 315 * degree, 180 * degree + 26 * arcsecond)
  expect is_at(locate(near), (500, 500, 0))
  expect locate(wide) fails :readings_disagree
}

test "a far spare sighting widens the allowance for every line, and can hide a blunder" {
  misread = sighting((0, 0, 0), 46 * degree)
  east = sighting((10, 0, 0), 315 * degree)
  north = sighting((5, 15, 0), 180 * degree)
  expect locate([misread, east, north]) fails :readings_disagree

  far = sighting((5, 5005, 0), 180 * degree)
  expect is_at(locate([misread, east, north, far]), (5.087, 4.913, 0))
}

test "a misreading passes if all the lines still meet" {
  in_line = [sighting((0, 0, 0), 90 * degree), sighting((1000, 0, 0), 270 * degree)]
  fix = locate([in_line[0], in_line[1], sighting((400, 300, 0), 181 * degree)])
  expect is_at(fix, (394.763, 0, 0))
}

test "a fix has to be under 2^128 m from a spare station, whatever that reads" {
  var sightings = three_sightings(45 * degree, 315 * degree, 180 * degree)
  sightings[2].station.north = forty.from_bits(((255 + 128) << 30) - 4096)  // 2 millionths under
  expect is_at(locate(sightings), (500, 500, 0))

  sightings[2].station.north = each(forty.from_bits(((255 + 128) << 30) + 2048), forty.largest)
  sightings[2].bearing = each(180 * degree, 0)
  expect locate(sightings) fails :out_of_range
}
