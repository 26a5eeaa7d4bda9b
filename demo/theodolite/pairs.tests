// Tests of which pair `locate` goes by, and of its reason when no pair is usable.

import ./helpers {
  angle, arcsecond, degree, described, is_at, sighting, three_sightings, two_sights,
}

test "a third station fixes a landmark that's in line with the other two" {
  in_line = [sighting((0, 0, 2), 90 * degree), sighting((1000, 0, 2), 270 * degree)]
  expect locate(in_line) fails :parallel_bearings
  fix = locate([in_line[1], sighting((400, 300, 2), 180 * degree), in_line[0]])
  expect described(fix) == "400.00000 0.00000 2.00000 600.00000"
}

test "a landmark that's almost straight above one station is fixed from the other two" {
  below = sighting((0, 0, 0), 180 * degree, 90 * degree - 1)
  east = sighting((1000, 0, 0), 270 * degree, 45 * degree)
  north_east = sighting((600, 800, 0), angle(216, 52, 116), 45 * degree)
  expect locate([below, east]) fails :diverging_bearings
  expect is_at(locate([below, east, north_east]), (0, 0, 1000))
}

test "two steep sights up a mast are passed over for a pair that's less square" {
  east = sighting((0.1, 0, 0), 270 * degree, angle(89, 58, 512))
  north = sighting((0, 0.1, 0), 180 * degree, angle(89, 58, 512))
  far = sighting((300, 300, 0), 225 * degree, angle(35, 15, 518))
  expect is_at(locate(each([east, far], [north, far], [east, north, far])), (0, 0, 300))
}

test "of two pairs that cross equally squarely, the earlier is used" {
  a = sighting((0, 100, 0), 90 * degree)
  b = sighting((100, 0, 0), 0)
  c = sighting((200, 100.01, 0), 270 * degree)
  expect is_at(locate([a, b, c]), (100, 100, 0))
  expect is_at(locate(each([c, b, a], [b, c, a])), (100, 100.01, 0))
}

test "the flatter sight gives the height and the range" {
  fix = locate([
    sighting((1000, 0, 2), 270 * degree, arcsecond),
    sighting((400, 300, 2), 180 * degree),
  ])
  expect described(fix) == "400.00000 0.00000 2.00000 300.00000"
}

test "bearings may be a degree from parallel, and no less" {
  first = sighting((0, 0, 0), 0)
  expect is_at(locate([first, sighting((10, 0, 0), 359 * degree)]), (0, 572.9, 0))
  expect locate([first, sighting((10, 0, 0), 359 * degree + 1)]) fails :weak_geometry
  expect locate([first, sighting((10, 0, 0), 0)]) fails :parallel_bearings
  expect locate([first, sighting((10, 0, 0), 1)]) fails :diverging_bearings
}

test "bearings may be a degree from opposite, and no less" {
  first = sighting((0, 0, 0), 0)
  expect is_at(locate([first, sighting((10, 1000, 0), 181 * degree)]), (0, 427.1, 0))
  expect locate([first, sighting((10, 1000, 0), 181 * degree - 1)]) fails :weak_geometry
}

test "true bearings that are almost parallel need a third station" {
  a = sighting((0, 0, 0), angle(89, 59, 566))
  b = sighting((1000, 0, 0), angle(89, 59, 548))
  expect is_at(locate([a, b, sighting((3000, 1000, 0), 180 * degree)]), (3000, 0.049, 0))
  expect locate([a, b]) fails :weak_geometry
}

test "true bearings that are almost parallel aren't said to disagree" {
  a = sighting((0, 0, 0), angle(89, 59, 462))
  b = sighting((1000, 0, 50), angle(89, 59, 394), -angle(1, 25, 555))
  expect locate([a, b]) fails :weak_geometry
}

test "one sight of a pair may be steeper than 89 degrees, up or down, but not both" {
  sign = each(1, -1)
  limit = sign * 89 * degree
  (a, b) = each((limit, limit), (limit + sign, limit), (limit, limit + sign))
  expect is_at(locate(two_sights(a, b)), (0, 0, F64(sign) * 114.58))
  expect locate(two_sights(limit + sign, each(limit + sign, -limit - sign))) fails :weak_geometry
}

test "true sights down a shaft are too steep to give its depth" {
  down = -angle(89, 59, 394)
  pair = [sighting((0.05, 0, 0), 270 * degree, down), sighting((0, 0.05, 0), 180 * degree, down)]
  expect locate(pair) fails :weak_geometry
}

test "three steep sights are too weak to give a fix, even if one is misread" {
  misread = sighting((2, 0, 0), 270 * degree, -angle(89, 45, 549))
  north = sighting((0, 2, 0), 180 * degree, -angle(89, 46, 149))
  west = sighting((-2, 0, 0), 90 * degree, -angle(89, 46, 149))
  expect locate([misread, north, west]) fails :weak_geometry
}

test "the geometry is weak if the squarest pair diverges and only a weak pair gives a fix" {
  first = sighting((0, 0, 0), 0)
  var thin = sighting((10, 0, 0), angle(359, 0, 1))
  away = sighting((100, 100, 0), 90 * degree)
  expect locate([first, thin, away]) fails :weak_geometry
  expect locate([first, away]) fails :diverging_bearings

  thin.station.height = forty.nan
  expect locate([first, thin]) fails :out_of_range
}

test "if no pair meets, the reason is the squarest pair's" {
  [a, b, c] = three_sightings(225 * degree, 135 * degree, 45 * degree)
  expect locate([a, c]) fails :parallel_bearings
  expect locate(each([a, b, c], [a, c, b], [b, a, c])) fails :diverging_bearings
}
