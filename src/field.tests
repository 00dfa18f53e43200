import ./geometry { Ellipsoid }
import ./variogram { Structure }

test "each surface on a shared path is what its own numbers would give alone" (seed: u32) {
  var rng = random.new(seed)
  targets = List.filled_by(40, _ => Point { x: F64(rng.below(8)), y: F64(rng.below(8)) })
  readings = [Measurement { at: targets[0], value: 3.0 }]
  range = Ellipsoid.ellipse(5.0, 2.0, 30.0)
  variogram = Variogram { structures: [Structure { shape: :spherical, sill: 2.0, range }] }
  search = Search { within: range, max_neighbors: 4 }
  field = Field.new(readings, targets, :normal(1.0), variogram, search)

  count = rng.between(2, 5)
  order = random_order(targets.size, edit rng)
  normals = List.filled_by(targets.size * count, _ => rng.normal())
  for index, surface in field.surfaces_along(order, normals, count) {
    own = List.filled_by(targets.size, target => normals[target * count + index])
    expect surface == field.surface_from(RandomNumbers { order, normals: own })
  }
}
