// Checking that every sight line passes near enough to a fix.

part of theodolite

// A sight line may miss a fix by 20 mm, plus a ten-thousandth of the distance to the farthest
// station.
const least_allowance: Float40 = meters(20)
const allowance_per_meter: Float40 = forty.one.div(forty.from_int(10_000))

// Refuses a position that's too far from a station, or else from a sight line. It goes by squares,
// which only underflow for lengths that are far below the least allowance.
simd fn check_sight_lines(sightings: [Sighting], position: Point) {
  var farthest_squared = forty.zero, worst_miss_squared = forty.zero
  for sighting in sightings {
    offset = position.relative_to(sighting.station)
    distance_squared = sum_of_squares(offset.east, offset.north, offset.height)
    farthest_squared = larger(farthest_squared, distance_squared)
    worst_miss_squared = larger(worst_miss_squared, miss_squared(sighting, offset))
  }

  // This comes first, since an offset that overflowed leaves a miss that means nothing.
  farthest = farthest_squared.sqrt()
  if not farthest.is_less(range_limit) { fail NoFix.out_of_range }

  allowance = farthest.mul_add(allowance_per_meter, least_allowance)
  if not worst_miss_squared.is_at_most(allowance.mul(allowance)) { fail NoFix.readings_disagree }
}

// The square of how far a sight line passes from a point at this offset from its station. The
// offset is turned to face along the line. Subtracting squares would round away the whole miss.
inline fn miss_squared(sighting: Sighting, offset: Point) -> Float40 {
  [(bearing_sine, bearing_cosine), (sine, cosine)] =
    trig.sin_cos_each([sighting.bearing, sighting.elevation])
  ahead = offset.east.mul_add(bearing_sine, offset.north.mul(bearing_cosine))
  beside = cross(offset.east, offset.north, bearing_sine, bearing_cosine)
  above = offset.height.mul_add(cosine, ahead.mul(sine).neg())
  along = offset.height.mul_add(sine, ahead.mul(cosine))

  // The line only runs forward, so it's the station that's nearest to a point behind it.
  sum_of_squares(beside, above, if along.is_sign_negative() { along } else { forty.zero })
}

inline fn Point.relative_to(self, origin: Point) -> Point {
  Point {
    east: @east.sub(origin.east),
    north: @north.sub(origin.north),
    height: @height.sub(origin.height),
  }
}

inline fn sum_of_squares(a: Float40, b: Float40, c: Float40) -> Float40 {
  a.mul_add(a, b.mul_add(b, c.mul(c)))
}
