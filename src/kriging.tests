import random
import ./geometry { Ellipsoid }
import ./variogram { Structure }

fn fitted(shape: Shape, nugget: F64, xs: [F64]) -> Kriging {
  structure = Structure { shape, sill: 3.0, range: Ellipsoid.sphere(10.0) }
  var kriging = Kriging.new(Variogram { structures: [structure], nugget })
  kriging.fit(xs.map(x => Point { x }))
  kriging
}

test "with no neighbors, a score has the whole variance" {
  kriging = fitted(:spherical, 1.0, [])
  expect kriging.weights.is_empty() and kriging.spread == 1.0
}

test "one neighbor's weight is its correlation, which the nugget lowers" {
  kriging = fitted(:spherical, 1.0, [5.0])
  expect kriging.weights[0].is_near(0.234375, 1e-8)
  expect kriging.spread.is_near(0.97214626, 1e-8)
}

test "on a line, an exponential model ignores a neighbor that's behind another" {
  kriging = fitted(:exponential, 0.0, [1.0, 2.0])
  expect kriging.weights[0].is_near(0.74081822, 1e-7) and kriging.weights[1].abs() < 1e-7
}

test "neighbors that nearly coincide share one neighbor's weight" {
  shape = each(Shape.all)
  kriging = fitted(shape, 0.0, List.filled_by(40, i => F64(i + 1) * 1e-30))
  expect kriging.weights.all(weight => weight.is_near(0.025, 1e-5))
  expect 0.0 < kriging.spread < 0.02
}

fn plain_covariance(variogram: Variogram, a: Point, b: Point) -> F64 {
  if a == b { return variogram.variance() }

  var total = 0.0
  for structure in variogram.structures {
    frame = Frame.new(structure.range)
    reach = squared_distance(frame.place(a), frame.place(b)).sqrt() / structure.range.major
    sill = structure.sill * if structure.shape == :gaussian { 0.9999 } else { 1.0 }
    total += sill * structure.shape.correlation(reach)
  }

  total
}

test "the weights solve the kriging equations" (seed: u32, short: Shape, long: Shape) {
  variogram = Variogram {
    structures: [
      Structure { shape: short, sill: 1.0, range: Ellipsoid.sphere(1.5) },
      Structure { shape: long, sill: 2.5, range: Ellipsoid.ellipse(9.0, 3.0, 40.0) },
    ],
    nugget: 0.5,
  }

  target = Point { x: 0.0 }
  var rng = random.new(seed), kriging = Kriging.new(variogram)

  // Fitting twice shows that nothing is left over in the scratch space.
  for _ in 0..2 {
    offsets = List.filled_by(rng.below(27), _ => Point {
      x: rng.normal(),
      y: rng.normal(),
      z: rng.normal(),
    })

    kriging.fit(offsets)

    var variance = 4.0
    for i, offset in offsets {
      var total = 0.0
      for j, other in offsets {
        total += kriging.weights[j] * plain_covariance(variogram, offset, other)
      }

      expect total.is_near(plain_covariance(variogram, offset, target), 1e-7)
      variance -= kriging.weights[i] * total
    }

    expect (4.0 * kriging.spread * kriging.spread).is_near(variance, 1e-7)
  }
}
