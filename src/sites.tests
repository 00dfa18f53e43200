fn reading(x: F64, value: F64) -> Measurement { Measurement { at: Point { x }, value } }

test "measurements and targets at one location share a site" {
  sites = Sites.new(
    [reading(5.0, 1.5), reading(7.0, 2.5), reading(5.0, 1.5)],
    [Point { x: 6.0 }, Point { x: 7.0 }, Point { x: 6.0 }, Point { x: 6.0, z: 1.0 }],
  )
  expect sites.measured_values == [1.5, 2.5]
  expect sites.of_target == [2, 1, 2, 3]
  expect sites.points.map(point => point.x) == [5.0, 7.0, 6.0, 6.0]
}

test "a conflict names both measurements" {
  readings = [reading(1.0, 4.0), reading(1.0, 4.0), reading(2.0, 5.0), reading(2.0, 5.1)]
  expect Sites.new(readings, []) fails :conflicting_measurements(2, 3)
}

test "negative zero is the same location as zero" {
  expect Sites.new([reading(0.0, 1.0), reading(-0.0, 2.0)], []) fails :conflicting_measurements(
    0,
    1,
  )
  expect Sites.new([reading(0.0, 1.0)], [Point { x: -0.0, y: -0.0 }]).of_target == [0]
}

test "numbers that would spoil the arithmetic are refused" {
  bad = each(F64.nan(), F64.infinity(), -1e51)
  expect Sites.new([reading(0.0, 1.0), reading(1.0, bad)], []) fails :bad_measurement(1)
  expect Sites.new([reading(bad, 1.0)], []) fails :bad_measurement(0)
  expect Sites.new([], [Point { x: 0.0 }, Point { x: 0.0, z: bad }]) fails :bad_target(1)
}
