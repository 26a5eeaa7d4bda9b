import ./measure { widened }

test "right angles are exact" {
  (angle, sine, cosine) = each((0, 0, 1), (1, 1, 0), (2, 0, -1), (3, -1, 0))
  answer = sin_cos(angle * quarter_turn)
  expect answer.0.is_equal(forty.from_int(sine)) and answer.1.is_equal(forty.from_int(cosine))
}

test "the constant is the nearest number to a tenth of an arcsecond" {
  expect (widened(radians_per_count) - measure.radians(1)).abs() <= F64(2).powi(-21 - 31)
}

test "any angle's sine and cosine are right to nine places" (angle: Angle) {
  (sine, cosine) = sin_cos(angle)
  expect (widened(sine) - measure.radians(angle).sin()).abs() < 1e-9
  expect (widened(cosine) - measure.radians(angle).cos()).abs() < 1e-9
}

test "a sweep of the circle finds errors, but none over two in the last place" {
  errors = measure.trig_errors(997).in_last_places
  expect errors.count == 2 * full_turn.ceil_div(997)
  expect 0.5 < errors.worst < 2.0
  expect 0.25 < errors.typical() < 0.5
}
