// Tests of `triangulate`.

import ../measure { widened }
import ./helpers { angle, degree, described, is_at, sighting }

test "a right triangle on a baseline of a kilometer" {
  fix = triangulate(
    sighting((0, 0, 2), 30 * degree, 45 * degree),
    sighting((1000, 0, 2), 300 * degree),
  )
  expect described(fix) == "250.00000 433.01270 502.00000 707.10678"
}

test "a right triangle keeps its shape on a baseline of 2^-200 m" {
  var second = sighting((0, 0, 2), 300 * degree)
  second.station.east = forty.from_bits((255 - 200) << 30)
  fix = triangulate(sighting((0, 0, 2), 30 * degree, 45 * degree), second)
  in_baselines = [fix.position.east, fix.range].map(x => widened(x.div(second.station.east)))
  expect in_baselines.map(x => x.to_fixed(8)) == ["0.25000000", "0.70710678"]
}

test "a landmark can be below the station" {
  fix = triangulate(
    sighting((0, 0, 2), 180 * degree, -45 * degree),
    sighting((10, 0, 2), 225 * degree),
  )
  expect described(fix) == "0.00000 -10.00000 -8.00000 14.14214"
}

test "a weak pair is crossed like any other" {
  thin =
    triangulate(sighting((0, 0, 0), angle(89, 59, 566)), sighting((1000, 0, 0), angle(89, 59, 548)))
  expect is_at(thin, (2888.889, 0.048, 0))

  down = -angle(89, 59, 394)
  steep = triangulate(
    sighting((0.05, 0, 0), 270 * degree, down),
    sighting((0, 0.05, 0), 180 * degree, down),
  )
  expect is_at(steep, (0, 0, -500.643))
}

// From the ends of a baseline that runs east, two bearings meet if they're on the same side of it,
// and lean toward each other.
test "there's a fix exactly when the bearings meet" (a: Angle, b: Angle) {
  from_first = trig.wrapped(90 * degree - a)
  from_second = trig.wrapped(90 * degree - b)
  do_meet = 0 < from_first < from_second < 180 * degree or 180 * degree < from_second < from_first
  if do_meet {
    expect triangulate(sighting((0, 0, 2), a), sighting((1000, 0, 2), b)) succeeds
  } else {
    expect triangulate(sighting((0, 0, 2), a), sighting((1000, 0, 2), b)) fails _
  }
}

test "parallel bearings give no fix" (bearing: Angle) {
  other = trig.wrapped(bearing + each(0, 180 * degree))
  expect triangulate(
    sighting((0, 0, 2), bearing),
    sighting((1000, 0, 2), other),
  ) fails :parallel_bearings
}

test "bearings that cross behind either station give no fix" {
  (a, b) = each((210, 300), (30, 120), (210, 120))
  expect triangulate(
    sighting((0, 0, 2), a * degree),
    sighting((1000, 0, 2), b * degree),
  ) fails :diverging_bearings
}

test "two sightings from one station give no fix" {
  expect triangulate(sighting((5, 5, 2), 0), sighting((5, 5, 2), degree)) fails :diverging_bearings
}

// The first bearing passes 88 nanometers on the wrong side of the second station, which is less
// than the arithmetic can see. This once gave a fix there.
test "bearings that only just fail to meet give no fix" {
  first = sighting((0, 0, 0), 770_876)
  second = sighting((1095.275, 2792.915, 0), 770_875)
  expect triangulate(first, second) fails :diverging_bearings
  expect triangulate(second, first) fails :diverging_bearings
}

test "a bearing that's aimed right at the other station gives no fix" (other: Angle) {
  (east, north, eighths) = each(
    (0, 1, 0),
    (1, 1, 1),
    (1, 0, 2),
    (1, -1, 3),
    (0, -1, 4),
    (-1, -1, 5),
    (-1, 0, 6),
    (-1, 1, 7),
  )
  aimed = sighting((0, 0, 2), eighths * 45 * degree)
  far = sighting((F64(east * 777), F64(north * 777), 2), other)
  expect triangulate(aimed, far) fails _
  expect triangulate(far, aimed) fails _
}

test "a station that isn't at a finite position gives no fix" {
  var first = sighting((0, 0, 2), 30 * degree), second = sighting((1000, 0, 2), 300 * degree)
  bad = each(forty.infinity, forty.infinity.neg(), forty.nan)
  match each(0..5) {
    0 => first.station.east = bad
    1 => first.station.north = bad
    2 => first.station.height = bad
    3 => second.station.east = bad
    else => second.station.north = bad
  }

  expect triangulate(first, second) fails :out_of_range
}

test "a landmark that's too far away for the format gives no fix" {
  var far = sighting((0, 0, 2), 300 * degree)
  far.station.east = each(forty.largest, forty.largest.sqrt().mul(forty.from_int(4)))
  expect triangulate(sighting((0, 0, 2), 30 * degree), far) fails :out_of_range
}

test "the longest range is just under 2^128 m" {
  var west = sighting((0, 0, 2), 90 * degree), east = sighting((0, 0, 2), 0)
  west.station.north = forty.from_bits((255 + 120) << 30)
  east.station.east = forty.from_bits(((255 + 128) << 30) - 1)
  expect "{triangulate(west, east).range}" == "0x1.fffffffcp+127"

  east.station.east = forty.from_bits((255 + 128) << 30)
  expect triangulate(west, east) fails :out_of_range
}
