// The gaussian shape is so smooth that a draw from a few close neighbors extrapolates them, and so
// magnifies their errors.

import random
import randomfield { Field, Point, Search, Variogram }
import ./helpers { simple, within }

fn has_spikes_on_clustered_targets(nugget: F64, max_neighbors: Int) -> Bool {
  var rng = random.new(1)
  targets = List.filled_by(10_000, _ => Point { x: rng.normal().powi(3), y: rng.normal().powi(3) })
  variogram = Variogram { ..simple(:gaussian, 1.0, 20.0), nugget }
  field = Field.new([], targets, :normal(0.0), variogram, Search { ..within(20.0), max_neighbors })
  field.draw(16, edit rng).surfaces.flatten().any(value => value.abs() > 6.0)
}

test "clustered targets don't give a gaussian model spikes" {
  set_time_limit(120s)
  expect not has_spikes_on_clustered_targets(0.0, 16)
}

test "a search of very few neighbors needs a nugget of 1% for that" {
  expect not has_spikes_on_clustered_targets(0.01, 4)
}
