// Small surveys that use non-detects and the other options together, whose figures are known.

import random
import randomfield { Field, Measurement, NonDetect, Point, RandomNumbers, Search, Variogram }
import ./helpers { any_numbers, below, reading, simple, spherical_field, within }

const origin = Point { x: 0.0 }
const north = Point { x: 0.0, y: 1.0 }
const three_targets = [origin, north, Point { x: 1.0 }]
const below_five = NonDetect { at: north, limit: 5.0 }

// At the origin, the non-detect loses its tie with the 20, so the neighbors are the 20 and the 4.
fn one_from_each_octant(targets: [Point], non_detects: [NonDetect] = [below_five]) -> Field {
  measurements = [reading(1.0, 20.0), reading(2.0, 30.0), reading(-3.0, 4.0), reading(110.0, 8.0)]
  spherical_field(measurements, non_detects, targets, :like_measurements(0.0, 100.0))
    .with_max_per_octant(1)
}

// Returns the only target's values for the normal numbers -1, 0 and 1.
fn spread(field: Field, seeds: [u64]) -> List<F64> {
  supplied = [-1.0, 0.0, 1.0].map(normal => RandomNumbers { order: [0], normals: [normal] })
  field.draw_from(supplied, seeds).surfaces.map(surface => surface[0].round_to(4))
}

test "a non-detect that loses its place in an octant only shapes the histogram" (seeds: [u64; 3]) {
  field = one_from_each_octant([origin])
  expect spread(field.with_cell_size(50.0), seeds) == [7.4779, 13.6345, 19.6678]
  expect spread(field, seeds) == [5.9253, 13.1282, 22.8212]
}

test "with every option, full paths repeat, and each surface has its own hidden value" (seed: u32) {
  field = one_from_each_octant(three_targets).with_cell_size(50.0)
  var rng = random.new(seed), same = random.new(seed)
  seven = field.draw(7, edit rng, surfaces_per_path: 3).surfaces
  nine = field.draw(9, edit same, surfaces_per_path: 3).surfaces
  expect seven[..6] == nine[..6]
  expect (seven + nine).all(surface => surface[1] <= 5.0 and surface[2] == 20.0)
  expect Set.of(nine.map(surface => surface[1].bits())).size == 9
}

test "seeds that no hidden value needs are ignored" (seed: u32) {
  var rng = random.new(seed)
  supplied = List.filled_by(2, _ => any_numbers(three_targets.size, edit rng))
  field = one_from_each_octant(three_targets).with_cell_size(50.0)
  expect field.draw_from(supplied, [7, 8, 9]).surfaces == field.draw_from(supplied, [7, 8]).surfaces

  measured = one_from_each_octant(three_targets, []).with_cell_size(50.0)
  unseeded = measured.draw_from(supplied).surfaces
  expect measured.draw_from(supplied, [7]).surfaces == unseeded
  expect measured.draw_from(supplied, [7, 8, 9]).surfaces == unseeded
}

data Inputs {
  measurements: List<Measurement>,
  non_detects: List<NonDetect>,
  nugget: F64,
  lower_bound: F64,
  max_neighbors: Int,
}

fn Inputs.field(self) -> Field {
  Field.with_non_detects(
    @measurements,
    @non_detects,
    [Point { x: 9.0 }],
    :like_measurements(@lower_bound, 100.0),
    Variogram { ..simple(:spherical, 1.0, 10.0), nugget: @nugget },
    Search { ..within(10.0), max_neighbors: @max_neighbors },
  )
}

test "if several inputs are bad, they're refused in a fixed order" {
  var inputs = Inputs {
    measurements: [reading(0.0, 3.0), reading(0.0, 4.0)],
    non_detects: [below(0.0, 2.0), below(5.0, 101.0)],
    nugget: -1.0,
    lower_bound: 3.5,
    max_neighbors: 0,
  }

  expect inputs.field() fails :conflicting_measurements(0, 1)
  inputs.measurements.remove(1)
  expect inputs.field() fails :measurement_above_limit(0, 0)
  inputs.non_detects.remove(0)
  expect inputs.field() fails :bad_nugget
  inputs.nugget = 0.0
  expect inputs.field() fails :bad_bounds
  inputs.lower_bound = 0.0
  expect inputs.field() fails :limit_out_of_bounds(0)
  inputs.non_detects[0].limit = 100.0
  expect inputs.field() fails :bad_search
  inputs.max_neighbors = 24
  expect inputs.field() succeeds
}
