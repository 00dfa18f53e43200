// Small surveys with a limit on the neighbors from each octant, whose figures are known.

import random
import randomfield { Field, Measurement, NonDetect, Point }
import ./helpers { below, reading, share_over, spherical_field, value_for, values_by_target }

fn borehole(x: F64, y: F64, value: F64) -> List<Measurement> {
  List.filled_by(31, k => Measurement { at: Point { x, y, z: F64(k) / 10.0 }, value })
}

fn between_boreholes(x: F64) -> Field {
  readings = borehole(0.0, 0.0, -1.0) + borehole(10.0, 0.0, 3.0)
  spherical_field(readings, [], [Point { x, z: 1.5 }], range: 40.0)
}

test "with a limit for each octant, one borehole doesn't hide another" {
  (x, middle, higher, odds) = each((4.8, 0.9196, 1.3495, 0.426), (5.2, 1.0844, 1.5143, 0.578))
  field = between_boreholes(x).with_max_per_octant(3)
  expect value_for(field, 0.0) == middle and value_for(field, 1.0) == higher
  expect share_over(values_by_target(field, 20_000, 25)[0], 1.0).is_near(odds, 0.015)
}

test "README.md's example of a limit for each octant prints 1 and 430" {
  var rng = random.new(1)
  field = between_boreholes(4.8)
  expect field.draw(1000, edit rng).exceedance_counts(1.0) == [1]
  expect field.with_max_per_octant(3).draw(1000, edit rng).exceedance_counts(1.0) == [430]
}

test "with no limit, or one that's never reached, the nearer borehole takes every place" {
  plain = between_boreholes(4.8)
  for field in [plain, plain.with_max_per_octant(each(24, Int.max_value()))] {
    expect value_for(field, 0.0) == -0.8526 and value_for(field, 1.0) == -0.3015
  }
}

test "a borehole still hides another that shares its octants" {
  readings = borehole(4.8, 0.0, -1.0) + borehole(0.0, 5.2, 3.0)
  targets = [Point { x: 0.0, z: 1.5 }]
  limited = spherical_field(readings, [], targets, range: 40.0).with_max_per_octant(3)
  expect value_for(limited, 0.0) == -0.8284 and value_for(limited, 1.0) == -0.2625

  with_all = spherical_field(readings, [], targets, range: 40.0, max_neighbors: 62)
  expect value_for(with_all, 0.0) == 0.8325 and value_for(with_all, 1.0) == 1.3031
}

test "a second limit replaces the first" {
  field = between_boreholes(4.8).with_max_per_octant(each(1, 24))
  expect value_for(field.with_max_per_octant(3), 0.0) == 0.9196
}

test "a limit under 1 is refused" {
  expect between_boreholes(4.8).with_max_per_octant(each(0, -1)) fails :bad_max_per_octant
}

// The first two are equally near, and in one octant. The last is out of reach.
fn around_origin() -> List<Measurement> {
  [
    reading(1.0, 1.0),
    Measurement { at: Point { x: 0.0, y: 1.0 }, value: 2.0 },
    reading(-2.0, -1.0),
    Measurement { at: Point { x: 0.0, z: -3.0 }, value: 3.0 },
    Measurement { at: Point { x: 0.0, y: -11.0 }, value: 9.0 },
  ]
}

fn at_origin(
  readings: [Measurement],
  non_detects: [NonDetect] = [],
  max_neighbors: Int = 24,
) -> Field {
  spherical_field(readings, non_detects, [Point { x: 0.0 }], max_neighbors: max_neighbors)
}

test "either zero counts as positive, and an empty octant takes nothing from outside the search" {
  var readings = around_origin()
  readings[1].at.x = each(0.0, -0.0)
  expect value_for(at_origin(readings).with_max_per_octant(1), 0.0) == 0.5288
  expect value_for(at_origin(readings), 0.0) == 1.0339
}

test "a tie within an octant goes to the first listed" {
  var readings = around_origin()
  readings.swap(0, 1)
  expect value_for(at_origin(readings).with_max_per_octant(1), 0.0) == 1.3948
}

test "the maximum number applies to what the octants keep" {
  field = at_origin(around_origin(), max_neighbors: 2)
  expect value_for(field.with_max_per_octant(1), 0.0) == 0.3356
}

test "a hidden value is fitted to just what the octants keep" {
  (readings, non_detects) = (around_origin(), [below(0.0, 1.0)])
  kept = [readings[0], readings[2], readings[3]]
  expect values_by_target(at_origin(readings, non_detects).with_max_per_octant(1), 5)
    == values_by_target(at_origin(kept, non_detects), 5)
}

test "a limit and a cell size both count, whichever is given first" {
  field = spherical_field(around_origin(), [], [Point { x: 0.0 }], :like_measurements(-5.0, 10.0))
  both = value_for(field.with_cell_size(8.0).with_max_per_octant(1), 0.0)
  expect value_for(field.with_max_per_octant(1).with_cell_size(8.0), 0.0) == both
  expect value_for(field.with_cell_size(8.0), 0.0) != both
  expect value_for(field.with_max_per_octant(1), 0.0) != both
}
