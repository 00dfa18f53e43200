// Checks how much longer a cell size or a limit for each octant makes drawing take.

import random
import randomfield { Field, Grid, Measurement, Point }
import unix
import /tests/helpers { spherical_field }

fn main() {
  // The crowd's values are above the others, below them, between two of them, or all equal.
  for (lowest, step) in [(50.0, 1e-4), (-50.0, 1e-4), (5.00001, 1e-10), (5.0, 0.0)] {
    check_cells_in_a_crowd(lowest, step)
  }

  check_octants_on_a_flat_grid()
}

fn check_cells_in_a_crowd(lowest: F64, step: F64) {
  even = readings_on(nodes(400, 250, 0.0, 10.0, 10.0), 0.0, 1e-4)
  crowd = readings_on(nodes(400, 250, 1.0, 1.0 / 80.0, 1.0 / 50.0), lowest, step)
  targets = nodes(200, 200, 1.001, 1.0 / 40.0, 1.0 / 40.0)
  field = spherical_field(even + crowd, [], targets, :like_measurements(min(lowest, 0.0), 100.0))

  (plain, with_cells) = seconds_for_each(field, field.with_cell_size(10.0), 100, 3)
  Console.print("Drawing took {plain} seconds without a cell size, and {with_cells} with one.")
  if with_cells > 2.0 * plain { panic("a cell size made drawing take over twice as long") }
}

// Four of the octants never fill, so they give a search no reason to stop.
fn check_octants_on_a_flat_grid() {
  var rng = random.new(1)
  readings = List.filled_by(2000, _ => Measurement {
    at: Point { x: 999.0 * rng.float(), y: 999.0 * rng.float() },
    value: rng.normal(),
  })

  field = spherical_field(readings, [], nodes(1000, 1000, 0.0, 1.0, 1.0), :normal(0.0), 50.0)
  (plain, limited) = seconds_for_each(field, field.with_max_per_octant(3), 1, 1)
  Console.print("Drawing took {plain} seconds with no limit for an octant, and {limited} with one.")
  if limited > 3.0 * plain { panic("a limit made drawing take over three times as long") }
}

fn nodes(columns: Int, rows: Int, start: F64, x_step: F64, y_step: F64) -> List<Point> {
  Grid { columns, rows, origin: Point { x: start, y: start }, x_step, y_step }.points()
}

fn readings_on(points: [Point], lowest: F64, step: F64) -> List<Measurement> {
  List.filled_by(points.size, i => Measurement { at: points[i], value: lowest + F64(i) * step })
}

// Other scripts run beside this one, so the two fields take turns, and each keeps its best time.
fn seconds_for_each(first: Field, second: Field, count: Size, tries: Size) -> (F64, F64) {
  var least = (F64.infinity(), F64.infinity())
  for _ in 0..tries {
    least.0 = min(least.0, seconds_to_draw(first, count))
    least.1 = min(least.1, seconds_to_draw(second, count))
  }

  least
}

fn seconds_to_draw(field: Field, count: Size) -> F64 {
  var rng = random.new(1)
  start = processor_seconds()
  _ = field.draw(count, edit rng, surfaces_per_path: 25)
  processor_seconds() - start
}

fn processor_seconds() -> F64 {
  :ok(user, system, _) = Process.resource_usage() else panic("the time used can't be read")
  F64(user + system) / 1e6
}
