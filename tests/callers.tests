// Programs that users already have, such as README.md's examples, have to build and get the
// surfaces that they always have.

import random
import randomfield {
  CellSizeRefusal, Distribution, Ellipsoid, Field, Measurement, NonDetect, NonDetectRefusal, Point,
  RandomNumbers, Refusal, Search,
}
import ./helpers { readme_field, readme_grid, spherical_field }

test "README.md's first example prints 12.5 and 65" {
  var rng = random.new(1)
  ensemble = readme_field().draw(100, edit rng)
  expect ensemble.surfaces[0][readme_grid.index(5, 5)] == 12.5
  expect ensemble.exceedance_counts(11.0)[readme_grid.index(8, 8)] == 65
}

// This names every field and every case, so it stops building if either type gains one.
test "a caller can take its random numbers apart, and match every refusal" {
  RandomNumbers { order, normals } = RandomNumbers { order: [0], normals: [0.0] }
  _ = readme_field().draw_from([RandomNumbers { order, normals }]) catch refusal {
    expect match refusal {
      :bad_random_numbers(index) => index == 0
      :conflicting_measurements(_, _) | :bad_measurement(_) | :bad_target(_) => false
      :bad_grid_size | :bad_grid_placement | :bad_nugget | :bad_structure(_) => false
      :no_variance | :bad_search | :bad_mean | :no_measurements | :bad_bounds => false
      :bad_threshold | :unstable => false
    }

    return
  }

  panic("too few random numbers were accepted")
}

fn readme_field_with_non_detects(distribution: Distribution) -> Field
    fails Refusal | NonDetectRefusal {
  measurements = [
    Measurement { at: Point { x: 5.0, y: 5.0 }, value: 42.0 },
    Measurement { at: Point { x: 12.0, y: 8.0 }, value: 9.0 },
  ]
  non_detects = [
    NonDetect { at: Point { x: 20.0, y: 10.0 }, limit: 5.0 },
    NonDetect { at: Point { x: 30.0, y: 20.0 }, limit: 5.0 },
    NonDetect { at: Point { x: 10.0, y: 25.0 }, limit: 2.0 },
  ]
  spherical_field(measurements, non_detects, readme_grid.points(), distribution, range: 20.0)
}

test "README.md's second example prints 0 and 25" {
  var rng = random.new(1)
  field = readme_field_with_non_detects(:like_measurements(0.0, 100.0))
  counts = field.draw(100, edit rng).exceedance_counts(5.0)
  expect counts[readme_grid.index(20, 10)] == 0 and counts[readme_grid.index(17, 9)] == 25
}

// This stops building if either type gains a case, or a case gains a number.
test "a caller can match every distribution, and every refusal of a non-detect" {
  distribution: Distribution = :like_measurements(2.0, 100.0)
  expect match distribution {
    :like_measurements(low, high) => low < high
    :normal(_) => false
  }

  _ = readme_field_with_non_detects(distribution) catch NonDetectRefusal(refusal) {
    expect match refusal {
      :limit_out_of_bounds(index) => index == 2
      :bad_non_detect(_) | :measurement_above_limit(_, _) => false
    }

    return
  }

  panic("a limit at the lower bound was accepted")
}

// This stops building if a search gains a field, or the refusal a case.
test "a caller can take its search apart, and match every refusal of a cell size" {
  Search { within, max_neighbors } = Search { within: Ellipsoid.sphere(5.0) }
  expect max_neighbors == 24

  _ = readme_field().with_cell_size(within.major) catch CellSizeRefusal(refusal) {
    expect match refusal {
      :cell_size_without_histogram => true
      :bad_cell_size => false
    }

    return
  }

  panic("a cell size was accepted with the normal distribution")
}
