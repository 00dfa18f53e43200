// Checks that a cell size at most doubles the time to draw inside a crowd of 100,000 readings.

import random
import randomfield { Ellipsoid, Field, Grid, Measurement, Point, Search, Structure, Variogram }
import unix

const range = Ellipsoid.sphere(10.0)
const variogram = Variogram { structures: [Structure { shape: :spherical, sill: 1.0, range }] }

fn main() {
  even = readings_on(nodes(400, 250, 0.0, 10.0, 10.0), 0.0)
  crowd = readings_on(nodes(400, 250, 1.0, 1.0 / 80.0, 1.0 / 50.0), 50.0)
  targets = nodes(200, 200, 1.001, 1.0 / 40.0, 1.0 / 40.0)
  search = Search { within: range }
  field = Field.new(even + crowd, targets, :like_measurements(0.0, 100.0), variogram, search)

  (plain, with_cells) = (seconds_to_draw(field), seconds_to_draw(field.with_cell_size(10.0)))
  Console.print("Drawing took {plain} seconds without a cell size, and {with_cells} with one.")
  if with_cells > 2.0 * plain { panic("a cell size made drawing take over twice as long") }
}

fn nodes(columns: Int, rows: Int, start: F64, x_step: F64, y_step: F64) -> List<Point> {
  Grid { columns, rows, origin: Point { x: start, y: start }, x_step, y_step }.points()
}

fn readings_on(points: [Point], lowest: F64) -> List<Measurement> {
  List.filled_by(points.size, i => Measurement { at: points[i], value: lowest + F64(i) / 1e4 })
}

// Other scripts run beside this one, so it takes the least processor time of three draws.
fn seconds_to_draw(field: Field) -> F64 {
  var rng = random.new(1), least = F64.infinity()
  for _ in 0..3 {
    start = processor_seconds()
    _ = field.draw(100, edit rng, surfaces_per_path: 25)
    least = min(least, processor_seconds() - start)
  }

  least
}

fn processor_seconds() -> F64 {
  :ok(user, system, _) = Process.resource_usage() else panic("the time used can't be read")
  F64(user + system) / 1e6
}
