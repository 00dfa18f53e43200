// Checks that the surfaces vary as the model says. The expected numbers come from textbook
// formulas, which are written out here so that they share nothing with the package.

import random
import randomfield { Ellipsoid, Field, Grid, Measurement, Point, Search, Structure, Variogram }
import ./helpers { line, one_structure, reading, shuffled_order, simple, surface_from, within }

// A nugget of 0.5, and an exponential sill of 2 whose range is 12 along x and 4 along y.
fn covariance(a: Point, b: Point) -> F64 {
  if a == b {
    2.5
  } else {
    2.0 * (-3.0 * ((a.x - b.x) / 12.0).hypot((a.y - b.y) / 4.0)).exp()
  }
}

// Returns the points' exact means and covariances, given the values at the first few of them.
fn conditioned(points: [Point], mean: F64, values: [F64]) -> (List<F64>, List<List<F64>>) {
  var means = List.filled(points.size, mean)
  var covariances = points.map(a => points.map(b => covariance(a, b)))
  for given, value in values {
    row = copy covariances[given]
    surprise = value - means[given]
    for i in 0..points.size {
      means[i] += row[i] / row[given] * surprise
      for j in 0..points.size { covariances[i][j] -= row[i] * row[j] / row[given] }
    }
  }

  (means, covariances)
}

// A surface is linear in its normal numbers. So zeros give its mean, and setting one at a time to 1
// gives its covariances, with no sampling error.
test "with every neighbor in reach, the surfaces have the exact distribution" (seed: u32) {
  var rng = random.new(seed)
  points = List.filled_by(8, _ => Point { x: 10.0 * rng.float(), y: 4.0 * rng.float() })
  values = List.filled_by(3, _ => 10.0 * rng.float())
  (means, covariances) = conditioned(points, 5.0, values)

  structure = Structure {
    shape: :exponential,
    sill: 2.0,
    range: Ellipsoid.ellipse(12.0, 4.0, 90.0),
  }

  variogram = Variogram { structures: [structure], nugget: 0.5 }
  readings = List.filled_by(3, i => Measurement { at: points[i], value: values[i] })
  field = Field.new(readings, points[3..], :normal(5.0), variogram, within(100.0))
  order = shuffled_order(5, edit rng)

  mean = surface_from(field, order, [0.0; 5])
  nudged =
    List.filled_by(5, one => surface_from(field, order, List.filled_by(5, i => F64(Int(i == one)))))
  for i in 0..5 {
    expect mean[i].is_near(means[3 + i], 1e-6)
    for j in 0..5 {
      total = nudged.sum(surface => (surface[i] - mean[i]) * (surface[j] - mean[j]))
      expect total.is_near(covariances[3 + i][3 + j], 1e-6)
    }
  }
}

// Returns half the mean squared difference between nodes that are this far apart.
fn semivariance(grid: Grid, surfaces: [List<F64>], across: Int, up: Int) -> F64 {
  var total = 0.0, pairs = 0
  for surface in surfaces {
    for row in 0..grid.rows - up {
      for column in 0..grid.columns - across {
        step = surface[grid.index(column + across, row + up)] - surface[grid.index(column, row)]
        total += step * step
        pairs += 1
      }
    }
  }

  total / F64(2 * pairs)
}

test "with a limited search, a grid still has the model's variogram in each direction" {
  grid = Grid { columns: 48, rows: 32 }
  range = Ellipsoid.ellipse(12.0, 4.0, 90.0)
  variogram = one_structure(:spherical, 1.0, range)
  field = Field.new([], grid.points(), :normal(3.0), variogram, Search {
    within: range,
    max_neighbors: 16,
  })

  var rng = random.new(1)
  surfaces = field.draw(10, edit rng, each(1, 4)).surfaces

  for (quarters, expected) in [(1, 0.3671875), (2, 0.6875), (6, 1.0)] {
    expect (semivariance(grid, surfaces, 3 * quarters, 0) / expected).is_near(1.0, 0.1)
    expect (semivariance(grid, surfaces, 0, quarters) / expected).is_near(1.0, 0.1)
  }
}

test "a threshold is exceeded as often as the fitted distribution says" {
  targets = [Point { x: 0.0 }, Point { x: 5.0 }, Point { x: 50.0 }]
  field = Field.new(
    [reading(0.0, 16.4)],
    targets,
    :normal(10.0),
    simple(:spherical, 4.0, 10.0),
    within(10.0),
  )
  var rng = random.new(1)
  counts = field.draw(2000, edit rng, each(1, 300)).exceedance_counts(12.0)

  // The chances are 100%, 50% and 15.9%, and the limits are four standard deviations away.
  expect counts[0] == 2000
  expect 910 < counts[1] < 1090
  expect 252 < counts[2] < 383
}

test "surfaces can follow skewed measurements, and stay within their bounds" {
  values = [0.1, 0.2, 0.3, 0.7, 90.0]
  readings = List.filled_by(5, i => reading(F64(100 * i), values[i]))
  field = Field.new(
    readings,
    line(500),
    :like_measurements(0.0, 100.0),
    simple(:spherical, 7.0, 3.0),
    within(3.0),
  )
  var rng = random.new(1)
  surfaces = field.draw(20, edit rng).surfaces
  for i, value in values { expect surfaces.all(surface => surface[100 * i] == value) }

  drawn = surfaces.flatten()
  expect drawn.all(value => 0.0 <= value <= 100.0)
  for (limit, share) in [(0.1, 0.1), (0.3, 0.5), (90.0, 0.9)] {
    expect (F64(drawn.count(value => value < limit)) / F64(drawn.size)).is_near(share, 0.03)
  }
}
