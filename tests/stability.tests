// The gaussian shape is so smooth that a draw from a few close neighbors extrapolates them, and so
// magnifies their errors.

import random
import randomfield { Field, Grid, Measurement, Point, Search, Variogram }
import ./helpers { line, reading, simple, surface_from, within }

fn has_spikes_on_clustered_targets(nugget: F64, max_neighbors: Int) -> Bool {
  var rng = random.new(1)
  targets = List.filled_by(10_000, _ => Point { x: rng.normal().powi(3), y: rng.normal().powi(3) })
  variogram = Variogram { ..simple(:gaussian, 1.0, 20.0), nugget }
  field = Field.new([], targets, :normal(0.0), variogram, Search { ..within(20.0), max_neighbors })
  field.draw(16, edit rng).surfaces.flatten().any(value => value.abs() > 6.0)
}

test "clustered targets don't give a gaussian model spikes" {
  set_time_limit(120s)
  expect not has_spikes_on_clustered_targets(0.0, 16)
}

test "a search of very few neighbors needs a nugget of 1% for that" {
  expect not has_spikes_on_clustered_targets(0.01, 4)
}

test "a surface that runs away is refused" {
  targets = Grid { columns: 200, rows: 200 }.points()
  field = Field.new([], targets, :normal(0.0), simple(:gaussian, 1.0, 20.0), within(20.0))
  var rng = random.new(1), order = List.filled_by(targets.size, target => target)
  normals = targets.map(_ => rng.normal())
  expect surface_from(field, order, normals) fails :unstable

  rng.shuffle(edit order)
  expect surface_from(field, order, normals).all(value => value.abs() < 6.0)
}

test "a measurement that's far from the mean isn't taken for a runaway" {
  variogram = simple(each(:exponential, :spherical, :gaussian), 1.0, 10.0)
  field = Field.new([reading(0.0, 1e6)], line(20), :normal(0.0), variogram, within(20.0))
  var rng = random.new(1)
  expect field.draw(5, edit rng).exceedance_counts(5e5)[1] == 5
}

// Two close measurements that differ make a slope, which carries on for dozens of deviations.
fn steep_field(others: [Measurement]) -> Field {
  readings = [reading(0.0, -1.0), reading(0.1, 1.0)] + others
  Field.new(readings, line(9), :normal(0.0), simple(:gaussian, 1.0, 20.0), within(20.0))
}

const left_to_right = [0, 1, 2, 3, 4, 5, 6, 7, 8]

test "a placeholder for a measured target's normal number doesn't hide a runaway" {
  var normals = [0.0; 9]
  normals[0] = each(0.0, -9999.0)
  expect surface_from(steep_field([]), left_to_right, normals) fails :unstable
}

test "an outlier that's out of every target's reach doesn't hide a runaway" {
  field = steep_field([reading(1e6, each(0.0, 9999.0))])
  expect surface_from(field, left_to_right, [0.0; 9]) fails :unstable
}
