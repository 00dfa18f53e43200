// Checks that one surface says nothing about another. Each limit is five standard deviations.

import random
import randomfield { Field, Point }
import ./helpers { line, reading, simple, within }

fn deviations(values: [F64]) -> List<F64> {
  mean = values.sum() / F64(values.size)
  values.map(value => value - mean)
}

fn dot(a: [F64], b: [F64]) -> F64 {
  var total = 0.0
  for i, value in a { total += value * b[i] }
  total
}

fn correlation(first: [F64], second: [F64]) -> F64 {
  (a, b) = (deviations(first), deviations(second))
  dot(a, b) / (dot(a, a) * dot(b, b)).sqrt()
}

// This follows a few targets through many surfaces, so it sees a number that's used again for
// another target, as well as for the same one.
test "a value is uncorrelated with every value of the next few surfaces" {
  (count, surfaces_per_path) = (2500, each(1, 3, 2500))
  variogram = simple(:spherical, 3.0, 8.0)
  field = Field.new([reading(-2.0, 9.0)], line(4), :normal(7.0), variogram, within(8.0))
  var rng = random.new(1)
  surfaces = field.draw(count, edit rng, surfaces_per_path).surfaces
  at_target = List.filled_by(4, target => surfaces.map(surface => surface[target]))

  // Within a surface, the model makes this 0.758.
  expect correlation(at_target[0], at_target[1]).is_near(0.758, 0.043)

  for lag in 1..=6 {
    for earlier in at_target {
      for later in at_target {
        expect correlation(earlier[..count - lag], later[lag..]).abs() < 0.1
      }
    }
  }
}

test "no two surfaces are correlated, from one call or from the next" {
  variogram = simple(:spherical, 1.0, 3.0)
  field = Field.new([], line(2000), :normal(0.0), variogram, within(3.0))
  var rng = random.new(1)
  surfaces_per_path = each(1, 4, 6)
  first_call = field.draw(6, edit rng, surfaces_per_path).surfaces
  surfaces = first_call + field.draw(6, edit rng, surfaces_per_path).surfaces

  // Nearby values are alike, so the 2,000 count as about 1,260 independent ones.
  for i, surface in surfaces {
    for other in surfaces[..i] { expect correlation(surface, other).abs() < 0.14 }
  }
}

test "each path is shuffled afresh, and is shared by as many surfaces as were asked for" {
  // The far target is out of the measurement's reach, so it's high only if the near one came first.
  targets = [Point { x: 1.0 }, Point { x: 2.0 }]
  variogram = simple(:spherical, 1.0, 10.0)
  field = Field.new([reading(0.0, 1000.0)], targets, :normal(0.0), variogram, within(1.0))
  var rng = random.new(1)
  surfaces_per_path = each(1, 3)
  surfaces = field.draw(1600 * surfaces_per_path, edit rng, surfaces_per_path).surfaces

  var orders = List<F64>()
  for batch in surfaces.chunks(surfaces_per_path) {
    near_first = batch.count(surface => surface[1] > 100.0)
    expect near_first == 0 or near_first == surfaces_per_path
    orders.push(F64(near_first.sign()))
  }

  expect orders.sum().is_near(800.0, 100.0)
  for lag in 1..=6 {
    expect correlation(orders[..1600 - lag], orders[lag..]).abs() < 0.125
  }
}
