// What the tests here and the scripts in test/ share. A script can't import a .tests file.

import random
import randomfield {
  Distribution, Ellipsoid, Field, Grid, Measurement, NonDetect, Point, RandomNumbers, Refusal,
  Search, Shape, Structure, Variogram,
}

pub fn reading(x: F64, value: F64) -> Measurement { Measurement { at: Point { x }, value } }

pub fn below(x: F64, limit: F64) -> NonDetect { NonDetect { at: Point { x }, limit } }

pub fn on_x_axis(xs: [F64]) -> List<Point> { xs.map(x => Point { x }) }

pub fn line(size: Size) -> List<Point> { List.filled_by(size, x => Point { x: F64(x) }) }

pub fn one_structure(shape: Shape, sill: F64, range: Ellipsoid) -> Variogram {
  Variogram { structures: [Structure { shape, sill, range }] }
}

pub fn simple(shape: Shape, sill: F64, range: F64) -> Variogram {
  one_structure(shape, sill, Ellipsoid.sphere(range))
}

pub fn within(radius: F64) -> Search { Search { within: Ellipsoid.sphere(radius) } }

// Has one spherical structure with a sill of 1, and searches as far as its range.
pub fn spherical_field(
  measurements: [Measurement],
  non_detects: [NonDetect],
  targets: [Point],
  distribution: Distribution = :normal(0.0),
  range: F64 = 10.0,
  max_neighbors: Int = 24,
) -> Field {
  (variogram, search) = (simple(:spherical, 1.0, range), Search { ..within(range), max_neighbors })
  Field.with_non_detects(measurements, non_detects, targets, distribution, variogram, search)
}

pub const readme_grid = Grid { columns: 40, rows: 30 }

// The field of README.md's first example, with the whole survey moved to this origin.
pub fn readme_field(origin: Point = Point { x: 0.0 }) -> Field fails Refusal {
  measurements = [
    Measurement { at: Point { ..origin, x: origin.x + 5.0, y: origin.y + 5.0 }, value: 12.5 },
    Measurement { at: Point { ..origin, x: origin.x + 30.0, y: origin.y + 20.0 }, value: 7.0 },
  ]
  targets = Grid { ..readme_grid, origin }.points()
  range = Ellipsoid.ellipse(25.0, 10.0, 45.0)
  variogram = one_structure(:spherical, 4.0, range)
  Field.new(measurements, targets, :normal(10.0), variogram, Search { within: range })
}

pub fn listed_order(target_count: Size) -> List<Int> {
  List.filled_by(target_count, target => target)
}

pub fn shuffled_order(target_count: Size, edit rng: random.Rng) -> List<Int> {
  var order = listed_order(target_count)
  rng.shuffle(edit order)
  order
}

pub fn any_numbers(target_count: Size, edit rng: random.Rng) -> RandomNumbers {
  order = shuffled_order(target_count, edit rng)
  RandomNumbers { order, normals: List.filled_by(target_count, _ => rng.normal()) }
}

pub fn surface_from(field: Field, order: [Int], normals: [F64]) -> List<F64> {
  field.draw_from([RandomNumbers { order, normals }]).surfaces[0]
}

// Returns the value that a normal number gives at a field's only target, to four decimals.
pub fn value_for(field: Field, normal: F64) -> F64 {
  surface_from(field, [0], [normal])[0].round_to(4)
}

pub fn mean_of(values: [F64]) -> F64 { values.sum() / F64(values.size) }

pub fn deviation_of(values: [F64]) -> F64 {
  mean = mean_of(values)
  mean_of(values.map(value => (value - mean).powi(2))).sqrt()
}

pub fn share_over(values: [F64], threshold: F64) -> F64 {
  F64(values.count(value => value > threshold)) / F64(values.size)
}

// Returns each target's values on `count` surfaces.
pub fn values_by_target(field: Field, count: Size, surfaces_per_path: Size = 1) -> List<List<F64>> {
  var rng = random.new(1)
  ensemble = field.draw(count, edit rng, surfaces_per_path)
  List.filled_by(ensemble.target_count, target => ensemble.surfaces.map(surface => surface[target]))
}
