const good = Structure { shape: :spherical, sill: 2.0, range: Ellipsoid.sphere(10.0) }

test "each shape has its textbook correlations" {
  expect each(Shape.all).correlation(0.0) == 1.0
  expect Shape.spherical.correlation(0.5) == 0.3125
  expect Shape.spherical.correlation(1.0) == 0.0 and Shape.spherical.correlation(2.0) == 0.0
  expect Shape.exponential.correlation(0.5).is_near(0.2231302, 1e-7)
  expect Shape.gaussian.correlation(0.5).is_near(0.4723666, 1e-7)
}

test "the variance is the nugget and all the sills" {
  expect Variogram { structures: [good, good], nugget: 0.5 }.variance() == 4.5
}

test "a nugget alone is a model" { Variogram { structures: [], nugget: 1.0 }.validate() }

test "a model with an impossible number is refused" {
  bad = each(-1.0, F64.nan(), F64.infinity())
  expect Variogram { structures: [good], nugget: bad }.validate() fails :bad_nugget

  structure = each(
    Structure { ..good, sill: bad },
    Structure { ..good, range: Ellipsoid.sphere(0.0) },
    Structure { ..good, range: Ellipsoid.ellipse(1.0, bad, 0.0) },
    Structure { ..good, range: Ellipsoid.ellipse(1.0, 1.0, F64.nan()) },
  )
  expect Variogram { structures: [good, structure] }.validate() fails :bad_structure(1)
}

test "a model that doesn't vary is refused" {
  expect Variogram { structures: [] }.validate() fails :no_variance
}
