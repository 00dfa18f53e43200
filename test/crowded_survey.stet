// Samples known surfaces on a grid of 64, and adds 48 samples around the worst. Checks that cells
// bring the share of a site that's over a threshold nearer to the truth. Then checks the histogram
// of a very large survey.

import random
import randomfield { Field, Grid, Measurement, Point }
import /tests/helpers { share_over, spherical_field, surface_from }

const spacing = 10
const grid = Grid { columns: 8 * spacing, rows: 8 * spacing }
const truth_count = 40
const threshold = 3.6

fn main() {
  short = percents_for(F64(spacing))
  if not short.with_cells.all(each => (each - short.actual).abs() < short.plain - short.actual) {
    panic("cells didn't bring the surfaces nearer to the truth")
  }

  // Here the readings hold most of the site in place, so there's little to cure, and cells of one
  // spacing go too far.
  long = percents_for(2.0 * F64(spacing))
  if not (long.with_cells[0] < long.with_cells[1] < long.plain) {
    panic("cells didn't make the follow-up samples count for less")
  }

  check_large_survey()
}

// How much of the site is over the threshold: in truth, and on surfaces with no cells and with
// cells of one and two spacings.
data Percents { actual: F64 = 0.0, plain: F64 = 0.0, with_cells: [F64; 2] = [0.0, 0.0] }

fn percents_for(range: F64) -> Percents {
  var rng = random.new(1), mean = Percents {}
  points = grid.points()
  truths = spherical_field([], [], points, :normal(0.0), range).draw(truth_count, edit rng)
  for scores in truths.surfaces {
    truth = scores.map(score => score.exp())
    readings = sampled_nodes(truth).map(i => Measurement { at: points[i], value: truth[i] })
    var field = spherical_field(readings, [], points, :like_measurements(0.0, 200.0), range)
    mean.actual += 100.0 * share_over(truth, threshold) / F64(truth_count)
    mean.plain += percent_drawn_over(field, edit rng) / F64(truth_count)
    for i, edit percent in mean.with_cells {
      field = field.with_cell_size(F64((i + 1) * spacing))
      percent += percent_drawn_over(field, edit rng) / F64(truth_count)
    }
  }

  Console.print("With a range of {range}: {mean}")
  mean
}

fn sampled_nodes(truth: [F64]) -> List<Int> {
  first = List.filled_by(64, i => grid.index(i % 8 * spacing + 5, i / 8 * spacing + 5))
  worst = first.sorted_by(node => -truth[node])[..12]
  around: List<Int> = [-2, 2, -2 * grid.columns, 2 * grid.columns]
  first + worst.flat_map(node => around.map(offset => node + offset))
}

fn percent_drawn_over(field: Field, edit rng: random.Rng) -> F64 {
  100.0 * share_over(field.draw(20, edit rng, surfaces_per_path: 5).surfaces.flatten(), threshold)
}

// Half of the readings have a cell each, and values spread evenly from 0 to 1. The other half are
// all in one cell, so their high values hardly move the median.
fn check_large_survey() {
  half = 250_000
  alone = List.filled_by(half, i => Measurement {
    at: Point { x: 10.0 * F64(i % 500), y: 10.0 * F64(i / 500) },
    value: F64(i) / F64(half),
  })

  crowd = List.filled_by(half, i => Measurement {
    at: Point { x: 1.0, y: F64(i) / F64(half) },
    value: 50.0 + F64(i) / F64(half),
  })

  far_off = [Point { x: -1000.0 }]
  field = spherical_field(alone + crowd, [], far_off, :like_measurements(0.0, 100.0))
  median = surface_from(field.with_cell_size(10.0), [0], [0.0])[0]
  if not median.is_near(0.5, 1e-5) { panic("the crowd moved the median to {median}") }
}
