fn reading(x: F64, value: F64) -> Measurement { Measurement { at: Point { x }, value } }

test "measurements and targets at one location share a site" {
  sites = Sites.new(
    [reading(5.0, 1.5), reading(7.0, 2.5), reading(5.0, 1.5)],
    [Point { x: 6.0 }, Point { x: 7.0 }, Point { x: 6.0 }, Point { x: 6.0, z: 1.0 }],
  )
  expect sites.measured_values == [1.5, 2.5]
  expect sites.of_target == [2, 1, 2, 3]
  expect sites.points.map(point => point.x) == [5.0, 7.0, 6.0, 6.0]
}

test "a conflict names both measurements" {
  readings = [reading(1.0, 4.0), reading(1.0, 4.0), reading(2.0, 5.0), reading(2.0, 5.1)]
  expect Sites.new(readings, []) fails :conflicting_measurements(2, 3)
}

test "negative zero is the same location as zero" {
  expect Sites.new([reading(0.0, 1.0), reading(-0.0, 2.0)], []) fails :conflicting_measurements(
    0,
    1,
  )
  expect Sites.new([reading(0.0, 1.0)], [Point { x: -0.0, y: -0.0 }]).of_target == [0]
}

test "numbers that would spoil the arithmetic are refused" {
  bad = each(F64.nan(), F64.infinity(), -1e51)
  expect Sites.new([reading(0.0, 1.0), reading(1.0, bad)], []) fails :bad_measurement(1)
  expect Sites.new([reading(bad, 1.0)], []) fails :bad_measurement(0)
  expect Sites.new([], [Point { x: 0.0 }, Point { x: 0.0, z: bad }]) fails :bad_target(1)
}

fn below(x: F64, limit: F64) -> NonDetect { NonDetect { at: Point { x }, limit } }

test "non-detects come between the measurements and the targets, with or without a target" {
  targets = [Point { x: 6.0 }, Point { x: 2.0 }]
  sites = Sites.new([reading(5.0, 1.5)], targets, [below(3.0, 9.0), below(2.0, 4.0)])
  expect sites.points.map(point => point.x) == [5.0, 3.0, 2.0, 6.0]
  expect sites.limits == [9.0, 4.0] and sites.of_target == [3, 2]
}

test "of the non-detects at one location, the lowest stands, in its own place" {
  non_detects = [
    below(0.0, 5.0),
    below(1.0, 7.0),
    below(-0.0, 2.0),
    below(1.0, 7.0),
    below(0.0, 3.0),
  ]
  sites = Sites.new([], [], non_detects)
  expect sites.points.map(point => point.x) == [1.0, 0.0] and sites.limits == [7.0, 2.0]
}

test "a measurement at or below a limit stands alone" {
  sites = Sites.new([reading(0.0, each(5.0, 4.0))], [], [below(0.0, 5.0)])
  expect sites.points.size == 1 and sites.limits.is_empty()
}

test "a measurement above a limit is refused, and both are named" {
  readings = [reading(1.0, 9.0), reading(1.0, 9.0), reading(0.0, 5.0.nextafter(6.0))]
  non_detects = [below(0.0, 8.0), below(-0.0, 5.0)]
  expect Sites.new(readings, [], non_detects) fails :measurement_above_limit(2, 1)
}

test "a non-detect's numbers have a measurement's range, even if it wouldn't stand" {
  bad = each(F64.nan(), F64.infinity(), -1e51)
  expect Sites.new(
    [],
    [],
    [below(0.0, 1.0), each(below(0.0, bad), below(bad, 1.0))],
  ) fails :bad_non_detect(1)
  expect Sites.new([], [], [below(1e50, -1e50)]).limits == [-1e50]
}
