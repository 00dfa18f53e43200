// Checks that memory doesn't grow with the measurements times the surfaces.

import random
import randomfield { Ellipsoid, Field, Grid, Measurement, Point, Search, Structure, Variogram }
import unix

const range = Ellipsoid.sphere(10.0)
const variogram = Variogram { structures: [Structure { shape: :spherical, sill: 1.0, range }] }
const search = Search { within: range }
const max_bytes = 500_000_000

fn main() {
  var rng = random.new(1)
  nodes = Grid { columns: 500, rows: 400 }.points()
  readings = nodes.map(at => Measurement { at, value: rng.normal() })
  targets = List.filled_by(10, i => Point { x: F64(i) + 0.5, y: 0.5 })

  total = Field.new(readings, targets, :normal(0.0), variogram, search)
    .draw(4000, edit rng, surfaces_per_path: 1000).surfaces
    .sum(surface => surface.sum())
  if not total.is_near(-2845.700755919632, 1e-9) { panic("the surfaces changed") }
  check_memory("a shared path")
}

fn check_memory(task: Str) {
  :ok(_, _, peak) = Process.resource_usage() else panic("the memory used can't be read")
  Console.print("After {task}, the peak is {peak / 1_000_000} MB.")
  if peak >= max_bytes { panic("drawing took too much memory") }
}
