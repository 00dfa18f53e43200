import randomfield {
  Ellipsoid, Field, Measurement, Point, RandomNumbers, Search, Shape, Structure, Variogram,
}

pub fn reading(x: F64, value: F64) -> Measurement { Measurement { at: Point { x }, value } }

pub fn line(size: Size) -> List<Point> { List.filled_by(size, x => Point { x: F64(x) }) }

pub fn simple(shape: Shape, sill: F64, range: F64) -> Variogram {
  Variogram { structures: [Structure { shape, sill, range: Ellipsoid.sphere(range) }] }
}

pub fn within(radius: F64) -> Search { Search { within: Ellipsoid.sphere(radius) } }

pub fn surface_from(field: Field, order: [Int], normals: [F64]) -> List<F64> {
  field.draw_from([RandomNumbers { order, normals }]).surfaces[0]
}
