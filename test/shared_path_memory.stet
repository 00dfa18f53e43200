// Checks that memory doesn't grow with the measurements times the surfaces.

import random
import randomfield { Grid, Measurement, NonDetect, Point, RandomNumbers }
import unix
import /tests/helpers { listed_order, spherical_field }

const max_bytes = 500_000_000

// The sum of every value that main draws, as the package gave it when each surface still had its
// own copy of the measured scores (commit 18a01e5). It wasn't worked out separately, so it only
// shows that the surfaces haven't changed since.
const recorded_total = -2845.700755919632

fn main() {
  var rng = random.new(1)
  nodes = Grid { columns: 500, rows: 400 }.points()
  readings = nodes.map(at => Measurement { at, value: rng.normal() })
  check_each_kind_of_draw(readings)

  targets = List.filled_by(10, i => Point { x: F64(i) + 0.5, y: 0.5 })
  total = spherical_field(readings, [], targets)
    .draw(4000, edit rng, surfaces_per_path: 1000).surfaces
    .sum(surface => surface.sum())
  if not total.is_near(recorded_total, 1e-9) { panic("the surfaces changed") }
  check_memory("four shared paths")
}

// One number for each measurement on each of these surfaces would be over the limit.
fn check_each_kind_of_draw(readings: [Measurement]) {
  var rng = random.new(2)
  count = 400

  // These have neighbors all over the survey, and half of them were measured.
  targets = rng.sample(readings, 20).flat_map(each => [each.at, Point { ..each.at, z: 0.5 }])
  non_detects = [NonDetect { at: targets[1], limit: 0.0 }]
  fields = [
    spherical_field(readings, [], targets),
    spherical_field(readings, non_detects, targets, :like_measurements(-9.0, 9.0))
      .with_cell_size(7.0),
  ]

  supplied = List.filled_by(count, _ => RandomNumbers {
    order: listed_order(targets.size),
    normals: targets.map(_ => rng.normal()),
  })

  for field in fields {
    _ = field.draw_from(supplied, supplied.map(_ => rng.next()))
    check_memory("the caller's own numbers")
    for surfaces_per_path in [10, count] {
      _ = field.draw(count, edit rng, surfaces_per_path)
      check_memory("{surfaces_per_path} surfaces to a path")
    }
  }
}

fn check_memory(task: Str) {
  :ok(_, _, peak) = Process.resource_usage() else panic("the memory used can't be read")
  Console.print("After {task}, the peak is {peak / 1_000_000} MB.")
  if peak >= max_bytes { panic("drawing took too much memory") }
}
