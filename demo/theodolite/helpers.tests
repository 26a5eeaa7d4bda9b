// What the theodolite's tests share. Places are (east, north, height) in meters.

import ../measure { widened }
import ../theodolite { Elevation, Fix, Point, Sighting, point_from_millimeters }
import ../trig { Angle }

pub const degree = 36_000
pub const arcsecond = 10

// An angle in degrees, minutes and tenths of an arcsecond.
pub fn angle(degrees: Int, minutes: Int, tenths: Int) -> Int {
  degrees * degree + minutes * 60 * arcsecond + tenths
}

// The station is given to the instrument in whole millimeters.
pub fn sighting(station: (F64, F64, F64), bearing: Angle, elevation: Elevation = 0) -> Sighting {
  (east, north, height) = station
  point = point_from_millimeters(millimeters(east), millimeters(north), millimeters(height))
  Sighting { station: point, bearing, elevation }
}

fn millimeters(meters: F64) -> Int {
  (meters * 1000.0).round().to_int() else panic("it fits an Int")
}

// Level sights from three stations, which see (500, 500, 0) at 45, 315 and 180 degrees.
pub fn three_sightings(a: Angle, b: Angle, c: Angle) -> [Sighting; 3] {
  [sighting((0, 0, 0), a), sighting((1000, 0, 0), b), sighting((500, 1500, 0), c)]
}

// Sights from two stations that are 2 m from the origin, whose bearings cross squarely there.
pub fn two_sights(a: Elevation, b: Elevation) -> [Sighting; 2] {
  [sighting((2, 0, 0), 270 * degree, a), sighting((0, 2, 0), 180 * degree, b)]
}

// A fix's east, north, height and range, to a hundredth of a millimeter.
pub fn described(fix: Fix) -> Text {
  Point { east, north, height } = fix.position
  [east, north, height, fix.range].map(x => widened(x).to_fixed(5)).join(" ")
}

// Whether a fix is within a millimeter of this place.
pub fn is_at(fix: Fix, place: (F64, F64, F64)) -> Bool {
  (east, north, height) = place
  across = (widened(fix.position.east) - east).hypot(widened(fix.position.north) - north)
  across.hypot(widened(fix.position.height) - height) <= 0.001
}
