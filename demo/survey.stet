// The made-up world around the instrument. It places the landmarks, says what the instrument's
// circles would read, and measures how far off each fix is, all in 64-bit floats.

import math { tau }
import random { Rng }
import ./measure { Errors, widened }
import ./theodolite { Elevation, Fix, Pair, Point, Sighting }
import ./trig

// A true position, in meters.
pub data Place { east: F64, north: F64, height: F64 }
pub Place is vector

// East, north and height, in millimeters. The baselines are about 3 km long.
const stations: List<(Int, Int, Int)> = [
  (0, 0, 42_510),
  (3_204_117, 398_642, 61_273),
  (1_411_905, 2_893_348, 118_006),
]

pub data Landmark { truth: Place, fix: Fix }

pub data Report {
  // The first few landmarks that were fixed.
  examples: List<Landmark> = [],
  unfixed: Int = 0,
  // How far each fix is from the truth, in meters.
  misses: Errors = measure.no_errors(),
  // How far each fix is from one that's worked out in 64 bits from the same readings.
  arithmetic: Errors = measure.no_errors(),
}

pub fn run(landmark_count: Size, seed: Int) -> Report {
  var rng = random.new(seed), report = Report {}
  for _ in 0..landmark_count {
    truth = random_landmark(edit rng)
    sightings = sightings_of(truth)
    fix = theodolite.locate(sightings) catch _ {
      report.unfixed += 1
      continue
    }

    Pair { first, second } = theodolite.best_pair(sightings) else panic("a pair gave the fix")
    report.misses.add(distance(place_of(fix.position), truth))
    report.arithmetic.add(distance(place_of(fix.position), intersection(first, second)))
    if report.examples.size < 5 { report.examples.push(Landmark { truth, fix }) }
  }

  report
}

// Somewhere in a square of 6 km around the stations, and up to 300 m high.
pub fn random_landmark(edit rng: Rng) -> Place {
  Place {
    east: rng.float() * 6000.0 - 1400.0,
    north: rng.float() * 6000.0 - 1600.0,
    height: rng.float() * 300.0,
  }
}

// There's one from each station, unless the landmark is straight above or below it.
pub fn sightings_of(landmark: Place) -> List<Sighting> {
  stations.filter_map(((east, north, height)) => {
    place = Place { east: F64(east), north: F64(north), height: F64(height) } / 1000.0
    sight(theodolite.point_from_millimeters(east, north, height), landmark - place)
  })
}

// What the circles read for a landmark at this offset from the station. It's none for one that's
// straight overhead or underfoot.
pub fn sight(station: Point, offset: Place) -> Sighting? {
  Sighting {
    station,
    bearing: trig.wrapped(counts(offset.east.atan2(offset.north))),
    elevation: try Elevation.of(counts(offset.height.atan2(offset.east.hypot(offset.north)))),
  }
}

// An angle as the circles read it, to the nearest tenth of an arcsecond.
fn counts(radians: F64) -> Int {
  (radians / tau * F64(trig.full_turn)).round().to_int() else panic("it's at most half a turn")
}

// The point on the first sight line that lies in the second one's vertical plane.
pub fn intersection(first: Sighting, second: Sighting) -> Place {
  along = ground_step(first)
  across = ground_step(second)
  baseline = place_of(second.station) - place_of(first.station)
  reach = (baseline.east * across.north - baseline.north * across.east)
    / (along.east * across.north - along.north * across.east)

  place_of(first.station) + along * reach
}

// The step along a sight line that covers one meter of ground.
fn ground_step(sighting: Sighting) -> Place {
  bearing = measure.radians(sighting.bearing)
  Place {
    east: bearing.sin(),
    north: bearing.cos(),
    height: measure.radians(sighting.elevation).tan(),
  }
}

pub fn place_of(point: Point) -> Place {
  Place { east: widened(point.east), north: widened(point.north), height: widened(point.height) }
}

pub fn distance(a: Place, b: Place) -> F64 {
  offset = a - b
  offset.east.hypot(offset.north).hypot(offset.height)
}
