fn skewed(values: [F64]) -> Scale { Scale.new(:like_measurements(0.0, 500.0), 1.0, values) }

test "a normal score counts standard deviations from the mean" {
  scale = Scale.new(:normal(10.0), 4.0, [])
  expect scale.score_of(13.0) == 1.5 and scale.value_of(-1.0) == 8.0
}

test "a measurement's score comes from its rank, and leads back to it" {
  scale = skewed([300.0, 1.0, 20.0, 2.0])
  (value, score) = each((1.0, -1.15034938), (2.0, -0.31863936), (300.0, 1.15034938))
  expect scale.score_of(value).is_near(score, 1e-8)
  expect scale.value_of(scale.score_of(value)).is_near(value, 1e-9)
}

test "other scores fall between the measurements, or in the tails" {
  scale = skewed([300.0, 1.0, 20.0, 2.0])
  expect scale.value_of(0.0) == 11.0
  expect scale.value_of(1.53412054).is_near(400.0, 1e-4)
  expect scale.value_of(-50.0) == 0.0 and scale.value_of(50.0) == 500.0
}

test "a value that was measured often is drawn often" {
  scale = skewed([0.0, 9.0, 0.0, 0.0])
  expect scale.score_of(0.0).is_near(-0.31863936, 1e-8)
  expect scale.value_of(0.3) == 0.0
}

test "values rise with scores, within the bounds" (first: u8, others: [u8], a: i16, b: i16) {
  scale = skewed(others.map(value => F64(value) / 0.51) + [F64(first)])
  (lower, higher) = (F64(min(a, b)) / 50.0, F64(max(a, b)) / 50.0)
  expect 0.0 <= scale.value_of(lower) <= scale.value_of(higher) <= 500.0
}

test "a histogram needs measurements, and bounds that hold them" {
  expect skewed([]) fails :no_measurements
  expect skewed([1.0, each(-0.1, 501.0)]) fails :bad_bounds
  expect Scale.new(:like_measurements(0.0, F64.infinity()), 1.0, [1.0]) fails :bad_bounds
}
