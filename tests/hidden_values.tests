// How hidden values vary, and how they act on the targets.

import random
import randomfield {
  Ellipsoid, Field, Grid, Measurement, NonDetect, Point, RandomNumbers, Search, Shape, Variogram,
}
import ./helpers {
  any_numbers, below, deviation_of, mean_of, reading, simple, spherical_field, values_by_target,
  within,
}

// A sill of 3 with a range of 10, and a nugget of 0.03.
fn covariance(shape: Shape, a: Point, b: Point) -> F64 {
  if a == b { return 3.03 }
  reach = (a.x - b.x).hypot(a.y - b.y) / 10.0
  3.0 * match shape {
    :exponential => (-3.0 * reach).exp()
    :spherical => max(1.0 - reach, 0.0).powi(2) * (1.0 + reach / 2.0)
    :gaussian => (-3.0 * reach * reach).exp()
  }
}

// Returns each point's values on exact surfaces around a mean of 10, which are 11 at the first
// point. It throws away those that break a limit at one of the next few.
fn plain_values(shape: Shape, points: [Point], limits: [F64], count: Size) -> List<List<F64>> {
  var factor = List.filled(points.size, List.filled(points.size, 0.0))
  for i, a in points {
    for j, b in points[..i + 1] {
      var rest = covariance(shape, a, b)
      for k in 0..j { rest -= factor[i][k] * factor[j][k] }
      factor[i][j] = if i == j { rest.sqrt() } else { rest / factor[j][j] }
    }
  }

  var rng = random.new(2), kept = points.map(_ => List<F64>())
  while kept[0].size < count {
    var values = List.filled(points.size, 10.0)
    for j in 0..points.size {
      normal = if j == 0 { 1.0 / factor[0][0] } else { rng.normal() }
      for i in j..points.size { values[i] += factor[i][j] * normal }
    }

    if List.filled_by(limits.size, i => values[1 + i] <= limits[i]).has(false) { continue }
    for i, value in values { kept[i].push(value) }
  }

  kept
}

test "surfaces vary like exact ones that happen to keep to the limits" {
  (shape, count) = (each(Shape.all), 3000)
  var rng = random.new(each(1, 2))
  points = List.filled_by(11, _ => Point { x: 8.0 * rng.float(), y: 8.0 * rng.float() })
  limits = List.filled_by(8, _ => 10.0 + 2.0 * rng.float())
  non_detects = List.filled_by(8, i => NonDetect { at: points[1 + i], limit: limits[i] })
  variogram = Variogram { ..simple(shape, 3.0, 10.0), nugget: 0.03 }
  readings = [Measurement { at: points[0], value: 11.0 }]
  field =
    Field.with_non_detects(readings, non_detects, points, :normal(10.0), variogram, within(20.0))
  (drawn, plain) = (values_by_target(field, count, 10), plain_values(shape, points, limits, count))

  // A difference's spread depends on the two points' covariance, or with point 0 on one's variance.
  // Each limit is about five standard errors.
  for i in 1..points.size {
    for j in 0..i {
      [a, b] =
        [drawn, plain].map(at => List.filled_by(count, s => at[i][s] - at[j][s])) else panic("two")
      expect mean_of(a).is_near(mean_of(b), 0.13 * deviation_of(b))
      expect deviation_of(a).is_near(deviation_of(b), 0.1 * deviation_of(b))
    }
  }
}

// They're nearly one value, and there are more of them than a fit has neighbors. Beside a
// measurement of 1.5 with a correlation of 0.704, one value that's at most 0 has these figures.
test "a tight cluster of non-detects acts as its lowest one would" {
  non_detects = List.filled_by(30, i => below(F64(i) * 1e-6, if i == 17 { 0.0 } else { 3.0 }))
  field = spherical_field([reading(2.0, 1.5)], non_detects, [Point { x: 0.0 }])
  values = values_by_target(field, 1000)[0]
  expect mean_of(values).is_near(-0.313, 0.04) and deviation_of(values).is_near(0.276, 0.04)
}

// A grid is full of ties, and each survey is moved as well.
test "targets are drawn as if the hidden values were measurements that are listed last" (
  seed: u32,
) {
  var rng = random.new(seed)
  numbers = any_numbers(42, edit rng)
  shuffled = rng.sample(numbers.order, 12)
  values = List.filled_by(12, _ => 5.0 + 2.0 * rng.normal())
  variogram = simple(:exponential, 4.0, 9.0)
  search = Search { within: Ellipsoid.ellipse(4.0, 2.0, 90.0), max_neighbors: rng.between(1, 6) }

  surfaces = [0.0, 500_000.0].map(x => {
    points = Grid { columns: 7, rows: 6, origin: Point { x } }.points()
    readings = List.filled_by(12, i => Measurement { at: points[shuffled[i]], value: values[i] })
    non_detects = readings[4..].map(each => NonDetect { at: each.at, limit: each.value })
    surface = Field.with_non_detects(
      readings[..4],
      non_detects,
      points,
      :normal(5.0),
      variogram,
      search,
    ).draw_from([numbers], [seed]).surfaces[0]

    shown = shuffled.map(target => Measurement { at: points[target], value: surface[target] })
    expected = Field.new(shown, points, :normal(5.0), variogram, search).draw_from([numbers])
    for target, value in expected.surfaces[0] { expect surface[target].is_near(value, 1e-9) }
    surface
  })

  expect surfaces[0] == surfaces[1]
}

fn at_origin(readings: [Measurement], others: [NonDetect], search: Search) -> List<F64> {
  (non_detects, variogram) = ([below(0.0, 0.0)] + others, simple(:spherical, 1.0, 20.0))
  field = Field.with_non_detects(
    readings,
    non_detects,
    [Point { x: 0.0 }],
    :normal(0.0),
    variogram,
    search,
  )
  values_by_target(field, 2000)[0]
}

test "a measurement outside the search limits has no effect on a hidden value" {
  search = each(within(2.5), Search { ..within(50.0), max_neighbors: 2 })
  near: List<Measurement> = [reading(1.0, 0.4), reading(2.0, 0.5)]
  all = near + [reading(-3.0, -9.0)]
  expect at_origin(all, [], search) == at_origin(near, [], search)
  expect mean_of(at_origin(all, [], within(3.0))) < -1.0
}

test "a non-detect outside the search limits has no effect on another's hidden value" {
  expect mean_of(at_origin([], [below(3.0, -9.0)], within(2.5))).is_near(-0.798, 0.06)
  expect mean_of(at_origin([], [below(3.0, -9.0)], within(3.0))) < -6.0
}

// So far out, the hidden score is its limit's, and converting it back often rounds upward.
test "no value is over its limit by a rounding error" (seed: u32) {
  var rng = random.new(seed)
  limit = -1e12 * rng.float()
  variogram = simple(:spherical, 0.1 + rng.float(), 10.0)
  field = Field.with_non_detects(
    [],
    [below(0.0, limit)],
    [Point { x: 0.0 }],
    :normal(rng.float()),
    variogram,
    within(10.0),
  )
  expect values_by_target(field, 2)[0].all(value => limit - 1.0 < value <= limit)
}
