import ./geometry { Ellipsoid }
import ./path { random_order }
import ./variogram { Structure }

fn Field.surface_from(self, numbers: RandomNumbers, seeds: [u64] = []) -> List<F64> {
  @draw_from([numbers], seeds).surfaces[0]
}

test "each surface on a shared path is what its own numbers would give alone" (seed: u32) {
  var rng = random.new(seed)
  targets = List.filled_by(40, _ => Point { x: F64(rng.below(8)), y: F64(rng.below(8)) })
  readings = [Measurement { at: targets[0], value: 3.0 }]
  range = Ellipsoid.ellipse(5.0, 2.0, 30.0)
  variogram = Variogram { structures: [Structure { shape: :spherical, sill: 2.0, range }] }
  search = Search { within: range, max_neighbors: 4 }
  field = Field.new(readings, targets, :normal(1.0), variogram, search)

  count = rng.between(2, 5)
  order = random_order(targets.size, edit rng)
  normals = List.filled_by(targets.size * count, _ => rng.normal())
  batch = Batch { order, normals, seeds: List.filled(count, none) }
  for index, surface in field.draw_batch(batch) {
    own = List.filled_by(targets.size, target => normals[target * count + index])
    expect surface == field.surface_from(RandomNumbers { order, normals: own })
  }
}

test "a shared path is refused just if one of its surfaces would be alone" (seed: u32) {
  var rng = random.new(seed)

  // These are so close that their slope often carries a surface out of range.
  readings = [0.0, 0.1].map(x => Measurement { at: Point { x }, value: rng.normal() })
  targets = List.filled_by(9, x => Point { x: F64(x) })
  range = Ellipsoid.sphere(20.0)
  variogram = Variogram { structures: [Structure { shape: :gaussian, sill: 1.0, range }] }
  field = Field.new(readings, targets, :normal(0.0), variogram, Search { within: range })

  count = rng.between(2, 5)
  order = random_order(targets.size, edit rng)
  deviations = List.filled_by(count, _ => [1.0, 100.0][rng.below(2)])
  normals = List.filled_by(targets.size * count, i => deviations[i % count] * rng.normal())
  batch = Batch { order, normals, seeds: List.filled(count, none) }
  for index in 0..count {
    own = List.filled_by(targets.size, target => normals[target * count + index])
    _ = field.surface_from(RandomNumbers { order, normals: own }) catch :unstable {
      expect field.draw_batch(batch) fails :unstable
      return
    }
  }

  expect field.draw_batch(batch).size == count
}

test "each surface on a shared path has the hidden values of its own seed" (seed: u32) {
  var rng = random.new(seed)
  targets = List.filled_by(20, _ => Point { x: F64(rng.below(8)), y: F64(rng.below(8)) })
  non_detects = targets[..5].map(at => NonDetect { at, limit: rng.normal() })
  range = Ellipsoid.sphere(5.0)
  variogram = Variogram { structures: [Structure { shape: :spherical, sill: 2.0, range }] }
  field = Field.with_non_detects([], non_detects, targets, :normal(1.0), variogram, Search {
    within: range,
  })

  batch = Plan { seed, target_count: targets.size, count: 3, surfaces_per_path: 3 }.batch(0)
  for index, surface in field.draw_batch(batch) {
    own = List.filled_by(targets.size, target => batch.normals[target * 3 + index])
    own_seed = batch.seeds[index] else panic("a plan gives each surface a seed")
    numbers = RandomNumbers { order: batch.order, normals: own }
    expect surface == field.surface_from(numbers, [own_seed])
  }
}
