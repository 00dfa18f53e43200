// A program that gives no non-detects has to build, and get the surfaces that it always has.

import random
import randomfield {
  Ellipsoid, Field, Grid, Measurement, Point, RandomNumbers, Refusal, Search, Structure, Variogram,
}

fn readme_field() -> Field fails Refusal {
  measurements = [
    Measurement { at: Point { x: 5.0, y: 5.0 }, value: 12.5 },
    Measurement { at: Point { x: 30.0, y: 20.0 }, value: 7.0 },
  ]
  range = Ellipsoid.ellipse(25.0, 10.0, 45.0)
  variogram = Variogram { structures: [Structure { shape: :spherical, sill: 4.0, range }] }
  Field.new(measurements, grid.points(), :normal(10.0), variogram, Search { within: range })
}

const grid = Grid { columns: 40, rows: 30 }

test "README.md's first example prints 12.5 and 65" {
  var rng = random.new(1)
  ensemble = readme_field().draw(100, edit rng)
  expect ensemble.surfaces[0][grid.index(5, 5)] == 12.5
  expect ensemble.exceedance_counts(11.0)[grid.index(8, 8)] == 65
}

// This names every field and every case, so it stops building if either type gains one.
test "a caller can take its random numbers apart, and match every refusal" {
  RandomNumbers { order, normals } = RandomNumbers { order: [0], normals: [0.0] }
  _ = readme_field().draw_from([RandomNumbers { order, normals }]) catch refusal {
    expect match refusal {
      :bad_random_numbers(index) => index == 0
      :conflicting_measurements(_, _) | :bad_measurement(_) | :bad_target(_) => false
      :bad_grid_size | :bad_grid_placement | :bad_nugget | :bad_structure(_) => false
      :no_variance | :bad_search | :bad_mean | :no_measurements | :bad_bounds => false
      :bad_threshold | :unstable => false
    }

    return
  }

  panic("too few random numbers were accepted")
}
