// What the theodolite's checks share: geometry in 64-bit floats, and the way back to 40 bits.

import forty { Float40 }
import random { Rng }
import ../demo/measure { radians, widened }
import ../demo/survey { Place, distance, place_of }
import ../demo/theodolite { Elevation, Point, Sighting }
import ../demo/trig { quarter_turn }

// The Float40 that's next toward zero, for a number that's within the format's range.
pub fn narrowed(x: F64) -> Float40 {
  size = if x.abs() < widened(forty.smallest_normal) {
    forty.from_bits(u64((x.abs() / widened(forty.smallest)).to_int() else panic("it's under 2^30")))
  } else {
    forty.from_bits((x.abs().bits() >> 22) - ((1023 - 255) << 30))
  }

  if x < 0.0 { size.neg() } else { size }
}

pub fn point_at(place: Place) -> Point {
  Point { east: narrowed(place.east), north: narrowed(place.north), height: narrowed(place.height) }
}

// One meter along a sight line.
pub fn unit_vector(bearing: Int, elevation: Int) -> Place {
  level = radians(elevation).cos()
  Place {
    east: radians(bearing).sin() * level,
    north: radians(bearing).cos() * level,
    height: radians(elevation).sin(),
  }
}

// The distance from a place to the farthest station.
pub fn farthest_station(sightings: [Sighting], place: Place) -> F64 {
  distances = sightings.map(sighting => distance(place, place_of(sighting.station)))
  distances.max() else panic("there are two sightings or more")
}

// How far a sight line may miss a fix that's this far from the farthest station.
pub fn allowance(farthest: F64) -> F64 { 0.02 + farthest / 10_000.0 }

// Any elevation. Some are within a few counts of straight up or down.
pub fn hard_elevation(edit rng: Rng) -> Elevation {
  steepest = quarter_turn - 1
  if rng.below(4) > 0 { return rng.between(-steepest, steepest) }
  (steepest - rng.below(5)) * (2 * rng.below(2) - 1)
}
