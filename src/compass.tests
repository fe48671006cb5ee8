test "bearings run clockwise from north, and wrap there" {
  expect bearing_along(vec2(0.0, 5.0)) == 0.0
  expect bearing_along(vec2(5.0, 0.0)) == 90.0
  expect bearing_along(vec2(-5.0, -5.0)) == 225.0
  expect bearing_along(vec2(0.0, 5.0), -0.5) == 359.5
  expect bearing_along(vec2(0.0, 5.0), -0.01) == 0.0
}

test "every bearing reads back from its direction" {
  for tenths in 0..3_600 {
    bearing: Bearing = Degrees.units(tenths)
    expect bearing_along(direction(degrees_of(bearing))) == bearing
  }
}

test "errors are unbiased, as large as stated, and never over three deviations" {
  var rng = random.new(1)
  errors = List.filled_by(20_000, _ => slight_error(edit rng, 2.0))
  expect errors.all(error => error.abs() <= 6.0)
  expect (errors.sum() / 20_000.0).abs() < 0.05
  expect 1.9 < (errors.sum(error => error * error) / 20_000.0).sqrt() < 2.05
}
