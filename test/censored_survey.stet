// Reads known surfaces with 80% of the readings below a limit, and checks that the surfaces drawn
// from those readings are over each threshold as often as the readings were.

import random
import randomfield { Grid, Measurement, NonDetect }
import /tests/helpers { share_over, spherical_field }

const grid = Grid { columns: 120, rows: 120 }
const range = 20.0
const truth_count = 8

fn main() {
  check_survey(288)

  // This leaves one measurement that's just below the limit.
  check_survey(287)
}

fn check_survey(non_detect_count: Size) {
  var rng = random.new(1), over_limit = 0.0, over_top_tenth = 0.0
  points = grid.points()
  truths = spherical_field([], [], points, :normal(0.0), range).draw(truth_count, edit rng)
  for truth in truths.surfaces {
    all = List.filled_by(points.size, i => Measurement { at: points[i], value: truth[i].exp() })
    readings = rng.sample(all, 360).sorted_by(reading => reading.value)
    limit = (readings[287].value + readings[288].value) / 2.0
    top_tenth = (readings[323].value + readings[324].value) / 2.0

    non_detects = readings[..non_detect_count].map(reading => NonDetect { at: reading.at, limit })
    highest = 2.0 * readings[359].value
    measurements = readings[non_detect_count..]
    values = spherical_field(
      measurements,
      non_detects,
      points,
      :like_measurements(0.0, highest),
      range,
    )
      .draw(40, edit rng, surfaces_per_path: 5).surfaces
      .flatten()
    over_limit += 100.0 * share_over(values, limit) / F64(truth_count)
    over_top_tenth += 100.0 * share_over(values, top_tenth) / F64(truth_count)
  }

  Console.print("{over_limit}% are over the limit, and {over_top_tenth}% are in the top tenth.")
  if not (18.5 <= over_limit <= 21.5 and 9.0 <= over_top_tenth <= 11.0) {
    panic("the surfaces aren't over the thresholds as often as the readings")
  }
}
