// Crossing two bearings to find a position.

part of theodolite

// Rounding a baseline, its sines and its products moves a cross product by under 2^-28 of the
// longer of the baseline's two parts. This is twice that.
const cross_error: Float40 = forty.one.div(forty.from_int(1 << 27))

// Finds where two bearings cross, by the law of sines. The height comes from the first sighting.
// There are no vectors here, but `simd` gets it a copy with x86's newer shifts and counts of zeros.
pub simd fn triangulate(first: Sighting, second: Sighting) -> Fix {
  baseline_east = second.station.east.sub(first.station.east)
  baseline_north = second.station.north.sub(first.station.north)

  // The bearings are subtracted as integers, so even a thin triangle's apex is exact.
  [(first_sine, first_cosine), (second_sine, second_cosine), (sine, cosine), (apex_sine, _)] =
    trig.sin_cos_each([
      first.bearing,
      second.bearing,
      first.elevation,
      first.bearing - second.bearing,
    ])
  if apex_sine.is_zero() { fail NoFix.parallel_bearings }
  if not (baseline_east.is_finite() and baseline_north.is_finite()) { fail NoFix.out_of_range }

  // `cross_error` doesn't hold among the subnormals, so stations that close count as one.
  doubt = larger(baseline_east.abs(), baseline_north.abs()).mul(cross_error)
  if doubt.is_zero() or doubt.is_subnormal() { fail NoFix.diverging_bearings }

  first_miss = cross(baseline_east, baseline_north, first_sine, first_cosine)
  second_miss = cross(baseline_east, baseline_north, second_sine, second_cosine)
  if not (leans_in(first_miss, apex_sine, doubt) and leans_in(second_miss, apex_sine, doubt)) {
    fail NoFix.diverging_bearings
  }

  distance = second_miss.div(apex_sine)
  rise = distance.mul(sine).div(cosine)
  fix = Fix {
    position: Point {
      east: distance.mul_add(first_sine, first.station.east),
      north: distance.mul_add(first_cosine, first.station.north),
      height: first.station.height.add(rise),
    },
    range: distance.div(cosine),
  }

  if not (fix.range.is_less(range_limit) and fix.position.height.is_finite()) {
    fail NoFix.out_of_range
  }

  fix
}

// Whether a bearing that misses the other station by this much surely passes it on the side where
// the two bearings converge.
inline fn leans_in(miss: Float40, apex_sine: Float40, doubt: Float40) -> Bool {
  miss.is_sign_negative() == apex_sine.is_sign_negative() and doubt.is_less(miss.abs())
}
