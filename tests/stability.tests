// The gaussian shape is so smooth that a draw from a few close neighbors extrapolates them, and so
// magnifies their errors.

import random
import randomfield { Field, Grid, Measurement, NonDetect, Point, Search, Variogram }
import ./helpers {
  below, line, listed_order, reading, shuffled_order, simple, surface_from, value_for, within,
}

fn has_spikes_on_clustered_targets(nugget: F64, max_neighbors: Int) -> Bool {
  var rng = random.new(1)
  targets = List.filled_by(10_000, _ => Point { x: rng.normal().powi(3), y: rng.normal().powi(3) })
  variogram = Variogram { ..simple(:gaussian, 1.0, 20.0), nugget }
  field = Field.new([], targets, :normal(0.0), variogram, Search { ..within(20.0), max_neighbors })
  field.draw(16, edit rng).surfaces.flatten().any(value => value.abs() > 6.0)
}

test "clustered targets don't give a gaussian model spikes" {
  set_time_limit(120s)
  expect not has_spikes_on_clustered_targets(0.0, 16)
}

test "with a nugget of 1%, even very few neighbors don't give a gaussian model spikes" {
  expect not has_spikes_on_clustered_targets(0.01, 4)
}

test "a nugget of 1% tames a slope between close measurements that's wild but isn't refused" {
  (nugget, middle, higher) = each((0.0, 9.034, 9.4797), (0.01, 0.3588, 0.9238))
  readings = [reading(30.0, 0.0), reading(30.1, 0.5)]
  variogram = Variogram { ..simple(:gaussian, 1.0, 20.0), nugget }
  field = Field.new(readings, [Point { x: 35.0 }], :normal(0.0), variogram, within(20.0))
  expect value_for(field, 0.0) == middle and value_for(field, 1.0) == higher
}

test "a surface that runs away is refused" {
  targets = Grid { columns: 200, rows: 200 }.points()
  field = Field.new([], targets, :normal(0.0), simple(:gaussian, 1.0, 20.0), within(20.0))
  var rng = random.new(1)
  normals = targets.map(_ => rng.normal())
  expect surface_from(field, listed_order(targets.size), normals) fails :unstable

  order = shuffled_order(targets.size, edit rng)
  expect surface_from(field, order, normals).all(value => value.abs() < 6.0)
}

test "a measurement that's far from the mean isn't taken for a runaway" {
  variogram = simple(each(:exponential, :spherical, :gaussian), 1.0, 10.0)
  field = Field.new([reading(0.0, 1e6)], line(20), :normal(0.0), variogram, within(20.0))
  var rng = random.new(1)
  expect field.draw(5, edit rng).exceedance_counts(5e5)[1] == 5
}

// Two close measurements that differ make a slope, which carries on for dozens of deviations.
fn steep_field(others: [Measurement]) -> Field {
  readings = [reading(0.0, -1.0), reading(0.1, 1.0)] + others
  Field.new(readings, line(9), :normal(0.0), simple(:gaussian, 1.0, 20.0), within(20.0))
}

const left_to_right = [0, 1, 2, 3, 4, 5, 6, 7, 8]

test "a placeholder for a measured target's normal number doesn't hide a runaway" {
  var normals = [0.0; 9]
  normals[0] = each(0.0, -9999.0)
  expect surface_from(steep_field([]), left_to_right, normals) fails :unstable
}

test "an outlier that's out of every target's reach doesn't hide a runaway" {
  field = steep_field([reading(1e6, each(0.0, 9999.0))])
  expect surface_from(field, left_to_right, [0.0; 9]) fails :unstable
}

// A surface is linear in its measurements and normal numbers. So shrinking them all by a power of
// two shows exactly what a refused surface would have been.
const shrink = 1.0 / 1048576.0

test "a surface is refused just if it outgrows the numbers that its draws used" (seed: u32) {
  var rng = random.new(seed)
  used = [reading(0.0, rng.normal()), reading(0.01 + 0.3 * rng.float(), rng.normal())]
  targets = List.filled_by(12, _ => Point { x: F64(rng.below(9)) })
  order = shuffled_order(targets.size, edit rng)

  // Only the first visit to an unmeasured location uses its normal number.
  var normals = targets.map(_ => 1000.0 * rng.normal()), known: List<Point> = [used[0].at]
  var largest = max(used[0].value.abs(), used[1].value.abs())
  deviation = each(1.0, 10.0)
  for target in order {
    if known.has(targets[target]) { continue }
    known.push(targets[target])
    normals[target] = deviation * rng.normal()
    largest = max(largest, normals[target].abs())
  }

  // This one is either out of every target's reach, or never among the nearest.
  (x, max_neighbors) = each((-30.0, 24), (-10.0, 2))
  readings: List<Measurement> = [reading(x, 1000.0 * rng.normal()), used[0], used[1]]
  (variogram, search) = (simple(:gaussian, 1.0, 20.0), Search { ..within(20.0), max_neighbors })

  shrunk = used.map(original => Measurement { ..original, value: original.value * shrink })
  small_field = Field.new(shrunk, targets, :normal(0.0), variogram, search)
  expected = surface_from(small_field, order, normals.map(normal => normal * shrink))
    .map(value => value / shrink)

  field = Field.new(readings, targets, :normal(0.0), variogram, search)
  if expected.any(value => value.abs() > 10.0 + 3.0 * largest) {
    expect surface_from(field, order, normals) fails :unstable
  } else {
    expect surface_from(field, order, normals) == expected
  }
}

test "a limit that's far from the mean isn't taken for a runaway" {
  variogram = simple(each(:exponential, :spherical, :gaussian), 1.0, 10.0)
  limit = each(-40.0, -1e6, -1e50, 1e50)
  others: List<NonDetect> = each([], [below(1.0, 0.0), below(1.001, 0.0), below(9.0, 0.0)])
  targets = Grid { columns: 12, rows: 12 }.points()
  field = Field.with_non_detects(
    [],
    others + [below(0.0, limit)],
    targets,
    :normal(0.0),
    variogram,
    within(10.0),
  )
  var rng = random.new(1)
  ensemble = field.draw(5, edit rng)
  expect ensemble.exceedance_counts(limit)[0] == 0
  expect limit > 0.0 or ensemble.exceedance_counts(limit / 2.0)[1] == 0
}

fn steep_surfaces(non_detects: [NonDetect], targets: [Point]) -> List<List<F64>> {
  (readings, variogram) = ([reading(0.0, 1.0), reading(0.1, -1.0)], simple(:gaussian, 1.0, 20.0))
  var rng = random.new(1)
  Field.with_non_detects(readings, non_detects, targets, :normal(0.0), variogram, within(20.0))
    .draw(1, edit rng).surfaces
}

test "a hidden value that runs away is refused, however high its limit" {
  expect steep_surfaces([below(8.0, each(0.0, 9999.0))], [Point { x: 8.0 }]) fails :unstable
}

test "a limit that's out of every target's reach doesn't hide a runaway" {
  expect steep_surfaces([below(1e6, -9999.0)], line(9)) fails :unstable
}
