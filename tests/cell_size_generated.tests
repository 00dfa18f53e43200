// What has to hold for any survey with a cell size, tried on generated ones.

import random
import randomfield { Field, Measurement, NonDetect, Point, RandomNumbers }
import ./helpers { listed_order, spherical_field, values_by_target }

data Survey { measurements: List<Measurement>, non_detects: List<NonDetect>, cell_size: F64 }

// Whole coordinates often lie on a cell's face, and values often equal each other or a limit.
fn any_survey(edit rng: random.Rng) -> Survey {
  spots = List.filled_by(400, i => Point { x: F64(i % 10), y: F64(i / 10 % 10), z: F64(i / 100) })
  points = rng.sample(spots, rng.between(1, 25))
  measured = rng.between(1, points.size)
  Survey {
    measurements: points[..measured].map(at => Measurement { at, value: F64(rng.below(6)) }),
    non_detects: points[measured..].map(at => NonDetect { at, limit: F64(1 + rng.below(6)) }),
    cell_size: [1e-50, 0.8, 2.0, 10.0 / 3.0, 4.0, 1e50][rng.below(6)],
  }
}

fn field_of(survey: Survey, targets: [Point]) -> Field {
  Survey { measurements, non_detects, cell_size } = survey
  spherical_field(measurements, non_detects, targets, :like_measurements(0.0, 10.0), range: 3.0)
    .with_cell_size(cell_size)
}

// Returns values from all along the histogram, which are drawn at a target with no neighbors.
fn far_off_values(survey: Survey, other_targets: [Point] = []) -> List<F64> {
  targets = [Point { x: 1000.0 }] + other_targets
  supplied = List.filled_by(9, i => RandomNumbers {
    order: listed_order(targets.size),
    normals: List.filled(targets.size, F64(i - 4) / 2.0),
  })

  field_of(survey, targets).draw_from(supplied, [1; 9]).surfaces.map(surface => surface[0])
}

test "neither the targets nor the readings' order changes the histogram by a bit" (seed: u32) {
  var rng = random.new(seed)
  var survey = any_survey(edit rng)
  values = far_off_values(survey)

  // Some of these lie among the readings, and some below them all.
  targets = List.filled_by(10, _ => Point { x: 5.0 * rng.normal(), y: 5.0 * rng.normal() })
  expect far_off_values(survey, targets) == values

  rng.shuffle(edit survey.measurements)
  rng.shuffle(edit survey.non_detects)
  expect far_off_values(survey) == values
}

fn moved(at: Point, by: F64) -> Point { Point { x: at.x + by, y: at.y - 3.0 * by, z: at.z + by } }

test "moving a survey moves its cells, and leaves its surfaces the same" (seed: u32, eighths: i32) {
  var rng = random.new(seed)
  (survey, by) = (any_survey(edit rng), F64(eighths) / 8.0)
  targets = List.filled_by(10, _ => Point { x: F64(rng.below(10)), y: F64(rng.below(10)) })
  elsewhere = Survey {
    measurements: survey.measurements.map(each => Measurement { ..each, at: moved(each.at, by) }),
    non_detects: survey.non_detects.map(each => NonDetect { ..each, at: moved(each.at, by) }),
    cell_size: survey.cell_size,
  }

  expect values_by_target(field_of(elsewhere, targets.map(at => moved(at, by))), 2)
    == values_by_target(field_of(survey, targets), 2)
}

test "however little a measurement counts, values right beside it are close to it" (seed: u32) {
  var rng = random.new(seed)
  survey = any_survey(edit rng)
  targets = survey.measurements.map(each => moved(each.at, 1e-12))
  for i, values in values_by_target(field_of(survey, targets), 2) {
    expect values.all(value => value.is_near(survey.measurements[i].value, 0.05))
  }
}
