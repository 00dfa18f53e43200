// How `:like_measurements` surfaces spread out close to a measurement.
//
// The expected values were worked out with Python's statistics.NormalDist. The measurements 1, 2,
// 2, 10 and 60 stand at shares of 0.1, 0.3, 0.5, 0.7 and 0.9, between 0 and 100. Beside one whose
// score is z, with a correlation of c, the normal number n gives the score c z + sqrt(1 - c^2) n.
// That score's share is then read off the straight lines between those values.

import random
import randomfield { Field, Point, Variogram }
import ./helpers { reading, simple, spherical_field, value_for, within }

// Each of these is the x of a measurement. They're too far apart for a target to have two in reach.
const at_60 = 0.0
const at_2 = 100.0
const at_10 = 200.0
const at_1 = 300.0

// The sill isn't 1, since the package has to scale the variogram.
fn field_with_target(x: F64, nugget: F64) -> Field {
  readings = [
    reading(at_60, 60.0),
    reading(at_2, 2.0),
    reading(at_10, 10.0),
    reading(at_1, 1.0),
    reading(400.0, 2.0),
  ]
  variogram = Variogram { ..simple(:spherical, 6.0, 10.0), nugget }
  Field.new(readings, [Point { x }], :like_measurements(0.0, 100.0), variogram, within(10.0))
}

// Returns the target's values for normal numbers from -2 to 2.
fn spread(x: F64, nugget: F64) -> List<F64> {
  field = field_with_target(x, nugget)
  List.filled_by(5, i => value_for(field, F64(i - 2)))
}

test "close to a measurement, values stay close to its rank" {
  expect spread(at_1 + 0.1, 0.0) == [0.5398, 0.7566, 1.0171, 1.1895, 1.3976]
  expect spread(at_10 + 0.1, 0.0) == [4.7223, 7.3828, 9.8904, 23.6539, 36.3891]
  expect spread(at_60 + 0.1, 0.0) == [40.122, 50.5236, 59.1462, 69.7358, 78.4081]
}

test "close to a value that was measured twice, most values equal it" {
  expect spread(at_2 + 0.1, 0.0) == [1.8802, 2.0, 2.0, 2.0, 3.5225]
}

test "farther from a measurement, values spread toward the whole histogram" {
  expect spread(at_1 + 2.0, 0.0) == [0.101, 0.5344, 1.4174, 2.0, 9.9135]
  expect spread(at_2 + 2.0, 0.0) == [0.5494, 1.4356, 2.0, 10.6457, 58.2224]
  expect spread(at_60 + 2.0, 0.0) == [2.0, 5.0453, 39.132, 78.6255, 95.96]
}

test "a nugget spreads values out even beside a measurement" {
  expect spread(at_10 + 0.1, 2.0) == [1.3419, 2.0, 8.0308, 48.9354, 83.4646]
  expect spread(at_60 + 0.1, 2.0) == [2.0, 6.2994, 42.029, 78.9847, 95.65]
}

test "near a measurement, each threshold is exceeded as often as it should be" {
  var rng = random.new(1)
  ensemble = field_with_target(at_10 + 1.0, 0.0).draw(4000, edit rng, each(1, 500))

  // Each row is a threshold, the expected count, and four standard deviations of that count.
  for (threshold, expected, room) in [(2.0, 3207, 101), (10.0, 1763, 126), (60.0, 224, 58)] {
    expect (ensemble.exceedance_counts(threshold)[0] - expected).abs() <= room
  }
}

test "a generous upper bound gives huge values right beside the highest measurement" {
  readings = List.filled_by(10, i => reading(50.0 * F64(i), 10.0 + 4.0 * F64(i)))
  targets = [Point { x: 450.1 }]
  plausible = spherical_field(readings, [], targets, :like_measurements(0.0, 100.0))
  expect value_for(plausible, 0.0) == 45.8961 and value_for(plausible, 1.0) == 60.5716

  generous = spherical_field(readings, [], targets, :like_measurements(0.0, 1e6))
  expect value_for(generous, 0.0) == 45.8961 and value_for(generous, 1.0).round() == 269_878.0
}
