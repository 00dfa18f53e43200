// Splits a draw into batches, each of which is the surfaces that share one path.

import random
import ./path { RandomNumbers, lists_every_target, random_order }

// The random numbers behind a batch.
pub data Batch {
  order: List<Int>,
  normals: List<F64>,  // For each target, a run with a number for each surface.
  seeds: List<u64?>,   // For each surface, the seed of its hidden values, if it was given one.
}

pub fn Batch.surface_count(self) -> Size { @seeds.size }

pub fn Batch.of_one(numbers: RandomNumbers, seed: u64?) -> Batch {
  claim result.order == numbers.order and identical(result.normals, numbers.normals)
  claim result.seeds == [seed]

  Batch { order: numbers.order, normals: numbers.normals, seeds: [seed] }
}

// A draw of `count` surfaces whose numbers all come from one seed. Each batch but the last has
// `surfaces_per_path` surfaces.
pub data Plan { seed: u64, target_count: Size, count: Size, surfaces_per_path: Size }
  where surfaces_per_path >= 1

pub fn Plan.batch_count(self) -> Size { @count.ceil_div(@surfaces_per_path) }

// Each batch has its own stream, so it doesn't matter which core makes it, or when.
pub fn Plan.batch(self, index: Size) -> Batch {
  claim lists_every_target(result.order, @target_count)
  claim result.surface_count() == min(@surfaces_per_path, @count - index * @surfaces_per_path)

  size = min(@surfaces_per_path, @count - index * @surfaces_per_path)
  var rng = random.stream(@seed, index)
  order = random_order(@target_count, edit rng)
  normals = List.filled_by(@target_count * size, _ => rng.normal())
  Batch { order, normals, seeds: List.filled_by(size, _ => some(rng.next())) }
}

// Joins each batch's surfaces into one list. Unlike `flatten`, this moves them.
pub fn Plan.joined(self, take batches: List<List<List<F64>>>) -> List<List<F64>> {
  proved require batches.size == @batch_count()
  proved require every index, batch in batches {
    batch.size == min(@surfaces_per_path, @count - index * @surfaces_per_path)
  }

  claim result.size == @count
  claim every surface in result {
    any batch in old batches {
      any original in batch { identical(surface, original) }
    }
  }

  claim every index, batch in old batches {
    every i, surface in batch { identical(result[index * @surfaces_per_path + i], surface) }
  }

  var surfaces = List<List<F64>>()
  for done, batch in take batches {
    invariant surfaces.size == min(@count, done * @surfaces_per_path)

    surfaces.append(batch)
  }

  surfaces
}
