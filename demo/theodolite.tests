import ./measure { widened }

const degree = 36_000
const arcsecond = 10

fn sighting(east: Int, north: Int, bearing: Angle, elevation: Elevation = 0) -> Sighting {
  Sighting { station: point_from_millimeters(east * 1000, north * 1000, 2000), bearing, elevation }
}

fn described(fix: Fix) -> Text {
  Point { east, north, height } = fix.position
  [east, north, height, fix.range].map(x => widened(x).to_fixed(5)).join(" ")
}

test "a right triangle on a baseline of a kilometer" {
  fix = triangulate(sighting(0, 0, 30 * degree, 45 * degree), sighting(1000, 0, 300 * degree))
  expect described(fix) == "250.00000 433.01270 502.00000 707.10678"
}

test "the same triangle has the same shape on a baseline of 2^-200 m" {
  var second = sighting(0, 0, 300 * degree)
  second.station.east = forty.from_bits((255 - 200) << 30)
  fix = triangulate(sighting(0, 0, 30 * degree, 45 * degree), second)
  in_baselines = [fix.position.east, fix.range].map(x => widened(x.div(second.station.east)))
  expect in_baselines.map(x => x.to_fixed(8)) == ["0.25000000", "0.70710678"]
}

test "a landmark can be below the station" {
  fix = triangulate(sighting(0, 0, 180 * degree, -45 * degree), sighting(10, 0, 225 * degree))
  expect described(fix) == "0.00000 -10.00000 -8.00000 14.14214"
}

test "parallel bearings give no fix" (bearing: Angle) {
  other = trig.wrapped(bearing + each(0, 180 * degree))
  expect triangulate(sighting(0, 0, bearing), sighting(1000, 0, other)) fails :parallel_bearings
}

test "bearings that cross behind either station give no fix" {
  (a, b) = each((210, 300), (30, 120), (210, 120))
  expect triangulate(
    sighting(0, 0, a * degree),
    sighting(1000, 0, b * degree),
  ) fails :diverging_bearings
}

test "two sightings from one station give no fix" {
  expect triangulate(sighting(5, 5, 0), sighting(5, 5, degree)) fails :diverging_bearings
}

// The first bearing passes 88 nanometers on the wrong side of the second station, which is less
// than the arithmetic can see. This once gave a fix there.
test "bearings that only just fail to meet give no fix" {
  first = Sighting { station: point_from_millimeters(0, 0, 0), bearing: 770_876, elevation: 0 }
  second = Sighting {
    station: point_from_millimeters(1_095_275, 2_792_915, 0),
    bearing: 770_875,
    elevation: 0,
  }

  expect triangulate(first, second) fails :diverging_bearings
  expect triangulate(second, first) fails :diverging_bearings
}

test "a bearing that's aimed right at the other station gives no fix" (other: Angle) {
  (east, north, eighths) = each(
    (0, 1, 0),
    (1, 1, 1),
    (1, 0, 2),
    (1, -1, 3),
    (0, -1, 4),
    (-1, -1, 5),
    (-1, 0, 6),
    (-1, 1, 7),
  )
  aimed = sighting(0, 0, eighths * 45 * degree)
  far = sighting(east * 777, north * 777, other)
  expect triangulate(aimed, far) fails _
  expect triangulate(far, aimed) fails _
}

test "a station that isn't at a finite position gives no fix" {
  var first = sighting(0, 0, 30 * degree), second = sighting(1000, 0, 300 * degree)
  bad = each(forty.infinity, forty.infinity.neg(), forty.nan)
  match each(0..5) {
    0 => first.station.east = bad
    1 => first.station.north = bad
    2 => first.station.height = bad
    3 => second.station.east = bad
    else => second.station.north = bad
  }

  expect triangulate(first, second) fails :out_of_range
}

test "a landmark that's too far away for the format gives no fix" {
  var far = sighting(0, 0, 300 * degree)
  far.station.east = each(forty.largest, forty.largest.sqrt().mul(forty.from_int(4)))
  expect triangulate(sighting(0, 0, 30 * degree), far) fails :out_of_range
}

test "the longest range is just under 2^128 m" {
  var west = sighting(0, 0, 90 * degree), east = sighting(0, 0, 0)
  west.station.north = forty.from_bits((255 + 120) << 30)
  east.station.east = forty.from_bits(((255 + 128) << 30) - 1)
  expect "{triangulate(west, east).range}" == "0x1.fffffffcp+127"

  east.station.east = forty.from_bits((255 + 128) << 30)
  expect triangulate(west, east) fails :out_of_range
}

// From the ends of a baseline that runs east, two bearings meet if they're on the same side of it,
// and lean toward each other.
test "there's a fix exactly when the bearings meet" (a: Angle, b: Angle) {
  from_first = trig.wrapped(90 * degree - a)
  from_second = trig.wrapped(90 * degree - b)
  do_meet = 0 < from_first < from_second < 180 * degree or 180 * degree < from_second < from_first
  if do_meet {
    expect triangulate(sighting(0, 0, a), sighting(1000, 0, b)) succeeds
  } else {
    expect triangulate(sighting(0, 0, a), sighting(1000, 0, b)) fails _
  }
}

test "a third station fixes a landmark that's in line with the other two" {
  in_line = [sighting(0, 0, 90 * degree), sighting(1000, 0, 270 * degree)]
  expect locate(in_line) fails :parallel_bearings
  fix = locate([in_line[1], sighting(400, 300, 180 * degree), in_line[0]])
  expect described(fix) == "400.00000 0.00000 2.00000 600.00000"
}

test "the flatter sight gives the height and the range" {
  fix = locate([sighting(1000, 0, 270 * degree, arcsecond), sighting(400, 300, 180 * degree)])
  expect described(fix) == "400.00000 0.00000 2.00000 300.00000"
}

// A sighting from a station at height 0.
fn from_ground(east: Int, north: Int, bearing: Angle, elevation: Elevation = 0) -> Sighting {
  Sighting { station: point_from_millimeters(east * 1000, north * 1000, 0), bearing, elevation }
}

// Level sights from three stations, which see (500, 500) at 45, 315 and 180 degrees.
fn three_sightings(a: Angle, b: Angle, c: Angle) -> [Sighting; 3] {
  [from_ground(0, 0, a), from_ground(1000, 0, b), from_ground(500, 1500, c)]
}

// Whether a fix is within a millimeter of this place.
fn is_at(fix: Fix, east: F64, north: F64, height: F64) -> Bool {
  across = (widened(fix.position.east) - east).hypot(widened(fix.position.north) - north)
  across.hypot(widened(fix.position.height) - height) <= 0.001
}

test "three bearings that agree give a fix" {
  expect is_at(locate(three_sightings(45 * degree, 315 * degree, 180 * degree)), 500.0, 500.0, 0.0)
}

test "a bearing that's misread by a degree is refused" {
  expect locate(three_sightings(46 * degree, 315 * degree, 180 * degree)) fails :readings_disagree
}

test "a spare bearing that points away from the landmark is refused" {
  expect locate(three_sightings(45 * degree, 315 * degree, 0)) fails :readings_disagree
}

test "at a kilometer, a sight line may miss by 116 mm but not by 126" {
  near = three_sightings(45 * degree, 315 * degree, 180 * degree + 24 * arcsecond)
  wide = three_sightings(45 * degree, 315 * degree, 180 * degree + 26 * arcsecond)
  expect is_at(locate(near), 500.0, 500.0, 0.0)
  expect locate(wide) fails :readings_disagree
}

test "two sightings have to agree on the height" {
  pair = [from_ground(0, 0, 45 * degree), from_ground(1000, 0, 315 * degree, degree)]
  expect locate(pair) fails :readings_disagree
}

test "a misreading passes if all the lines still meet" {
  in_line = [from_ground(0, 0, 90 * degree), from_ground(1000, 0, 270 * degree)]
  fix = locate([in_line[0], in_line[1], from_ground(400, 300, 181 * degree)])
  expect is_at(fix, 394.763, 0.0, 0.0)
}

test "a spare sighting's elevation has to agree too" {
  in_line = [from_ground(0, 0, 90 * degree), from_ground(1000, 0, 270 * degree, 45 * degree)]
  across = from_ground(400, 300, 180 * degree)
  expect locate([in_line[0], in_line[1], across]) fails :readings_disagree
}

test "any station that isn't at a finite position is out of range, whatever the bearings" {
  (a, b, c) = each((45, 315, 180), (46, 315, 180), (225, 135, 45), (0, 0, 0))
  var sightings = three_sightings(a * degree, b * degree, c * degree)
  bad = each(forty.nan, forty.infinity, forty.infinity.neg())
  edit station = sightings[each(0..3)].station
  match each(0..3) {
    0 => station.east = bad
    1 => station.north = bad
    else => station.height = bad
  }

  expect locate(sightings) fails :out_of_range
}

test "a fix has to be under 2^128 m from a spare station, whatever that reads" {
  var sightings = three_sightings(45 * degree, 315 * degree, 180 * degree)
  sightings[2].station.north = forty.from_bits(((255 + 128) << 30) - 4096)  // 2 millionths under
  expect is_at(locate(sightings), 500.0, 500.0, 0.0)

  sightings[2].station.north = each(forty.from_bits(((255 + 128) << 30) + 2048), forty.largest)
  sightings[2].bearing = each(180 * degree, 0)
  expect locate(sightings) fails :out_of_range
}

test "a landmark that's almost straight above one station is fixed from the other two" {
  below = from_ground(0, 0, 180 * degree, 90 * degree - 1)
  east = from_ground(1000, 0, 270 * degree, 45 * degree)
  north_east = from_ground(600, 800, 216 * degree + 52 * 60 * arcsecond + 116, 45 * degree)
  expect locate([below, east]) fails :diverging_bearings
  expect is_at(locate([below, east, north_east]), 0.0, 0.0, 1000.0)
}

test "if the squarest pair diverges and another meets behind a station, the readings disagree" {
  expect locate(three_sightings(225 * degree, 315 * degree, 180 * degree)) fails :readings_disagree
}

test "if no pair meets, the reason is the squarest pair's" {
  [a, b, c] = three_sightings(225 * degree, 135 * degree, 45 * degree)
  expect locate([a, c]) fails :parallel_bearings
  expect locate(each([a, b, c], [a, c, b], [b, a, c])) fails :diverging_bearings
}

// An angle in degrees, minutes and tenths of an arcsecond.
fn angle(degrees: Int, minutes: Int, tenths: Int) -> Int {
  degrees * degree + minutes * 60 * arcsecond + tenths
}

// A sighting from a station that's given in millimeters.
fn seen_from(station: (Int, Int, Int), bearing: Angle, elevation: Elevation = 0) -> Sighting {
  Sighting { station: point_from_millimeters(station.0, station.1, station.2), bearing, elevation }
}

test "true bearings that are almost parallel need a third station" {
  a = from_ground(0, 0, angle(89, 59, 566))
  b = from_ground(1000, 0, angle(89, 59, 548))
  expect is_at(locate([a, b, from_ground(3000, 1000, 180 * degree)]), 3000.0, 0.049, 0.0)
  expect locate([a, b]) fails :weak_geometry
}

test "true bearings that are almost parallel aren't said to disagree" {
  a = from_ground(0, 0, angle(89, 59, 462))
  b = seen_from((1_000_000, 0, 50_000), angle(89, 59, 394), -angle(1, 25, 555))
  expect locate([a, b]) fails :weak_geometry
}

test "true sights down a shaft are too steep to give its depth" {
  down = -angle(89, 59, 394)
  pair = [seen_from((50, 0, 0), 270 * degree, down), seen_from((0, 50, 0), 180 * degree, down)]
  expect locate(pair) fails :weak_geometry
}

test "so are three steep sights, of which one is misread" {
  misread = from_ground(2, 0, 270 * degree, -angle(89, 45, 549))
  north = from_ground(0, 2, 180 * degree, -angle(89, 46, 149))
  west = from_ground(-2, 0, 90 * degree, -angle(89, 46, 149))
  expect locate([misread, north, west]) fails :weak_geometry
}

test "two steep sights up a mast are passed over for a pair that's less square" {
  east = seen_from((100, 0, 0), 270 * degree, angle(89, 58, 512))
  north = seen_from((0, 100, 0), 180 * degree, angle(89, 58, 512))
  far = from_ground(300, 300, 225 * degree, angle(35, 15, 518))
  expect is_at(locate(each([east, far], [north, far], [east, north, far])), 0.0, 0.0, 300.0)
}

test "bearings may be a degree from parallel, and no less" {
  first = from_ground(0, 0, 0)
  expect is_at(locate([first, from_ground(10, 0, 359 * degree)]), 0.0, 572.9, 0.0)
  expect locate([first, from_ground(10, 0, 359 * degree + 1)]) fails :weak_geometry
  expect locate([first, from_ground(10, 0, 0)]) fails :parallel_bearings
  expect locate([first, from_ground(10, 0, 1)]) fails :diverging_bearings
}

test "bearings may be a degree from opposite, and no less" {
  first = from_ground(0, 0, 0)
  expect is_at(locate([first, from_ground(10, 1000, 181 * degree)]), 0.0, 427.1, 0.0)
  expect locate([first, from_ground(10, 1000, 181 * degree - 1)]) fails :weak_geometry
}

// Sights from two stations that are 2 m from the origin, whose bearings cross squarely there.
fn two_sights(a: Elevation, b: Elevation) -> [Sighting; 2] {
  [from_ground(2, 0, 270 * degree, a), from_ground(0, 2, 180 * degree, b)]
}

test "one sight of a pair may be steeper than 89 degrees, up or down, but not both" {
  sign = each(1, -1)
  limit = sign * 89 * degree
  (a, b) = each((limit, limit), (limit + sign, limit), (limit, limit + sign))
  expect is_at(locate(two_sights(a, b)), 0.0, 0.0, F64(sign) * 114.58)
  expect locate(two_sights(limit + sign, each(limit + sign, -limit - sign))) fails :weak_geometry
}

test "triangulate still crosses a weak pair" {
  thin =
    triangulate(from_ground(0, 0, angle(89, 59, 566)), from_ground(1000, 0, angle(89, 59, 548)))
  expect is_at(thin, 2888.889, 0.048, 0.0)

  down = -angle(89, 59, 394)
  steep = triangulate(
    seen_from((50, 0, 0), 270 * degree, down),
    seen_from((0, 50, 0), 180 * degree, down),
  )
  expect is_at(steep, 0.0, 0.0, -500.643)
}

test "a station on a map grid is put at the nearest number" {
  point = point_from_millimeters(5_400_000_010, 5_400_000_123, 3_204_117)
  expect [point.east, point.north, point.height].map(x => x.to_fixed(4))
    == ["5400000.0117", "5400000.1211", "3204.1170"]
}

// The readings are true from the stations' exact millimeters, which a map grid's numbers can't
// hold.
test "a small survey on a map grid needs a local origin" {
  (east, north) = (500_000_000, 5_400_000_000)
  on_grid = [
    seen_from((east + 7_340, north + 13_433, 1_105), angle(52, 22, 195), angle(50, 26, 92)),
    seen_from((east + 10_197, north + 15_400, 387), angle(236, 55, 45), angle(41, 22, 279)),
  ]

  expect locate(on_grid) fails :readings_disagree

  local = [
    Sighting { ..on_grid[0], station: point_from_millimeters(7_340, 13_433, 1_105) },
    Sighting { ..on_grid[1], station: point_from_millimeters(10_197, 15_400, 387) },
  ]

  expect is_at(locate(local), 8.226, 14.116, 2.459)
}

test "of two pairs that cross equally squarely, the earlier is used" {
  a = from_ground(0, 100, 90 * degree)
  b = from_ground(100, 0, 0)
  c = seen_from((200_000, 100_010, 0), 270 * degree)
  expect is_at(locate([a, b, c]), 100.0, 100.0, 0.0)
  expect is_at(locate(each([c, b, a], [b, c, a])), 100.0, 100.01, 0.0)
}

test "the geometry is weak if the squarest pair diverges and only a weak pair gives a fix" {
  first = from_ground(0, 0, 0)
  var thin = from_ground(10, 0, angle(359, 0, 1))
  away = from_ground(100, 100, 90 * degree)
  expect locate([first, thin, away]) fails :weak_geometry
  expect locate([first, away]) fails :diverging_bearings

  thin.station.height = forty.nan
  expect locate([first, thin]) fails :out_of_range
}

test "two steep sights that are passed over as a pair are each still checked" {
  east = seen_from((100, 0, 0), 270 * degree, angle(89, 58, 512))
  misread = seen_from((0, 100, 0), 180 * degree, angle(89, 50, 0))
  far = from_ground(300, 300, 225 * degree, angle(35, 15, 518))
  expect locate([east, misread, far]) fails :readings_disagree
}

test "a far spare sighting widens the allowance for every line, and can hide a blunder" {
  misread = from_ground(0, 0, 46 * degree)
  east = from_ground(10, 0, 315 * degree)
  north = from_ground(5, 15, 180 * degree)
  expect locate([misread, east, north]) fails :readings_disagree

  far = from_ground(5, 5005, 180 * degree)
  expect is_at(locate([misread, east, north, far]), 5.087, 4.913, 0.0)
}
