// Which values the search picks, wherever the survey lies.

import random
import randomfield { Ellipsoid, Field, Grid, Measurement, Point, Search }
import ./helpers { any_numbers, one_structure, readme_field, readme_grid, simple, surface_from }

const map_origin = Point { x: 500_000.0, y: 5_400_000.0 }

fn at(x: F64, y: F64) -> Point { Point { x, y } }

fn moved(point: Point, shift: Point) -> Point {
  Point { x: point.x + shift.x, y: point.y + shift.y, z: point.z + shift.z }
}

fn moved_readings(readings: [Measurement], shift: Point) -> List<Measurement> {
  readings.map(reading => Measurement { ..reading, at: moved(reading.at, shift) })
}

// Returns each value, to four decimals, that the target gets as the whole case is moved around.
fn values_when_moved(search: Search, target: Point, readings: [Measurement]) -> List<F64> {
  variogram = simple(:exponential, 1.0, 300.0)
  var values = List<F64>()
  for shift in Grid { columns: 20, rows: 20 }.points() + [map_origin] {
    targets = [moved(target, shift)]
    field = Field.new(moved_readings(readings, shift), targets, :normal(0.0), variogram, search)
    values.push_unique(surface_from(field, [0], [0.0])[0].round_to(4))
  }

  values
}

fn five_at(x: F64, y: F64) -> Measurement { Measurement { at: at(x, y), value: 5.0 } }

test "a measurement at the end of the minor axis is used, and one just past it isn't" {
  search = Search { within: Ellipsoid.ellipse(100.0, 30.0, 90.0) }
  expect values_when_moved(search, at(0.0, 1.0), [five_at(0.0, 31.0)]) == [3.7041]
  expect values_when_moved(search, at(0.0, 1.0), [five_at(0.0, 31.000001)]) == [0.0]
}

test "a measurement on the edge between the axes is used" {
  search = Search { within: Ellipsoid.ellipse(50.0, 15.0, 90.0) }
  expect values_when_moved(search, at(0.0, 2.0), [five_at(30.0, 14.0)]) == [3.6195]
}

test "a measurement on the edge is used when one radius doesn't divide the other" {
  search = Search { within: Ellipsoid.ellipse(29.0, 7.0, 90.0) }
  expect values_when_moved(search, at(0.0, 1.0), [five_at(0.0, 8.0)]) == [4.662]
}

test "a measurement on the edge of a turned sphere is used" {
  search = Search { within: Ellipsoid { ..Ellipsoid.sphere(5.0), azimuth: each(30.0, 15.0) } }
  expect values_when_moved(search, at(0.0, 1.0), [five_at(3.0, 5.0)]) == [4.7561]
}

test "of two measurements on opposite sides, the first listed wins" {
  search = Search { within: Ellipsoid.ellipse(25.0, 10.0, 45.0), max_neighbors: 1 }
  (east, west) = (five_at(1.0, 5.0), Measurement { at: at(-1.0, 5.0), value: -5.0 })
  expect values_when_moved(search, at(0.0, 5.0), [east, west]) == [4.9502]
  expect values_when_moved(search, at(0.0, 5.0), [west, east]) == [-4.9502]
}

test "README.md's example has the same surface in map coordinates" {
  var rng = random.new(1)
  supplied = [any_numbers(readme_grid.points().size, edit rng)]
  on_site = readme_field().draw_from(supplied).surfaces
  on_map = readme_field(map_origin).draw_from(supplied).surfaces
  expect on_site == on_map
}

fn any_search(edit rng: random.Rng) -> Search {
  radii = List.filled_by(3, _ => F64(rng.between(2, 15)) / F64(rng.between(1, 3)))
  angles = List.filled_by(3, _ => [0.0, 45.0, 90.0, 360.0 * rng.float()][rng.below(4)])
  within = Ellipsoid {
    major: radii[0],
    minor: radii[1],
    vertical: radii[2],
    azimuth: angles[0],
    dip: angles[1],
    roll: angles[2],
  }

  Search { within, max_neighbors: rng.between(1, 8) }
}

// Returns a point in quarters of a unit. A float holds those exactly up to 2^51, so no sum of two
// such points is rounded.
fn any_shift(edit rng: random.Rng) -> Point {
  limit = 1 << rng.between(1, 51)
  parts = List.filled_by(3, _ => F64(rng.between(-limit, limit)) / 4.0)
  Point { x: parts[0], y: parts[1], z: parts[2] }
}

test "moving a survey without rounding leaves its surfaces the same" (seed: u32) {
  var rng = random.new(seed)
  search = any_search(edit rng)
  range = any_search(edit rng).within
  variogram = one_structure(:exponential, 1.0, range)

  // A grid is full of ties.
  var points = Grid { columns: 7, rows: 6, layers: 2, x_step: 0.5 }.points()
  rng.shuffle(edit points)
  readings = points[..5].map(point => Measurement { at: point, value: rng.normal() })

  surfaces = [at(0.0, 0.0), any_shift(edit rng)].map(shift => {
    targets = points.map(point => moved(point, shift))
    var same = random.new(seed)
    Field.new(moved_readings(readings, shift), targets, :normal(0.0), variogram, search)
      .draw(1, edit same).surfaces
  })

  expect surfaces[0] == surfaces[1]
}

test "values at opposite offsets are equally near" (seed: u32) {
  var rng = random.new(seed)
  search = Search { ..any_search(edit rng), max_neighbors: 1 }
  target = any_shift(edit rng)

  // This is within the shortest radius that the search can have.
  (x, y, z) = (each(-0.5, 0.5), each(0.0, 0.25), each(0.0, 0.25))
  readings = [
    Measurement { at: moved(target, Point { x, y, z }), value: 5.0 },
    Measurement { at: moved(target, Point { x: -x, y: -y, z: -z }), value: -5.0 },
  ]
  field = Field.new(readings, [target], :normal(0.0), simple(:exponential, 1.0, 300.0), search)
  expect surface_from(field, [0], [0.0])[0] > 0.0
}
