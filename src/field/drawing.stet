// Draws a field's surfaces: settles their hidden values, walks their path, and turns the scores
// into values.

part of field

// Draws `count` surfaces. It uses every core, and the result doesn't depend on how many there are.
// Surfaces that share a path share nearly all of the work, but also that path's slight bias.
pub fn Field.draw(self, count: Size, edit rng: random.Rng, surfaces_per_path: Size = 1) -> Ensemble
    fails Refusal {
  require surfaces_per_path >= 1
  claim if succeeds {
    result.surfaces.size == count and result.target_count == @sites.of_target.size
  }

  claim if succeeds {
    every surface in result.surfaces { @sites.are_honored_by(surface) }
  }

  claim if succeeds {
    every batch in 0..count.ceil_div(surfaces_per_path) {
      first = batch * surfaces_per_path
      size = min(surfaces_per_path, count - first)
      numbers = numbers_for_batch(next_seed(old rng), batch, @sites.of_target.size, size)
      walked = @walk(path_through(@sites, numbers.0), numbers.1, size, @settled(numbers.2).runs)
      every index in 0..size { @shows(result.surfaces[first + index], walked, index) }
    }
  }

  seed = rng.next()
  prove seed == next_seed(old rng)
  batches = parallel.filled_by(count.ceil_div(surfaces_per_path), index => {
    @draw_batch(seed, index, min(surfaces_per_path, count - index * surfaces_per_path))
  })

  prove every index, batch in batches {
    batch.size == min(surfaces_per_path, count - index * surfaces_per_path)
  }

  prove every batch in batches {
    every surface in batch { @sites.are_honored_by(surface) }
  }

  prove every index, batch in batches {
    size = min(surfaces_per_path, count - index * surfaces_per_path)
    numbers = numbers_for_batch(seed, index, @sites.of_target.size, size)
    walked = @walk(path_through(@sites, numbers.0), numbers.1, size, @settled(numbers.2).runs)
    every i, surface in batch { @shows(surface, walked, i) }
  }

  Ensemble.new(joined(batches, surfaces_per_path, count), @sites.of_target.size)
}

// A claim can't edit a generator, so it asks a copy.
fn next_seed(rng: random.Rng) -> u64 {
  var same = copy rng
  same.next()
}

// Unlike `flatten`, this moves the surfaces. Each batch but the last has `per_batch` of them.
fn joined(take batches: List<List<List<F64>>>, per_batch: Size, count: Size) -> List<List<F64>> {
  proved require per_batch >= 1 and batches.size == count.ceil_div(per_batch)
  proved require every index, batch in batches {
    batch.size == min(per_batch, count - index * per_batch)
  }

  claim result.size == count
  claim every surface in result {
    any batch in old batches {
      any original in batch { identical(surface, original) }
    }
  }

  claim every index, batch in old batches {
    every i, surface in batch { identical(result[index * per_batch + i], surface) }
  }

  var surfaces = List<List<F64>>()
  for done, batch in take batches {
    invariant surfaces.size == min(count, done * per_batch)

    surfaces.append(batch)
  }

  surfaces
}

// Draws one surface from each item of `supplied`, for a caller that has its own random numbers.
// If there are non-detects, each surface also needs a seed of its own, for its hidden values.
pub fn Field.draw_from(self, supplied: [RandomNumbers], seeds: [u64] = []) -> Ensemble
    fails Refusal {
  claim if succeeds {
    result.surfaces.size == supplied.size and result.target_count == @sites.of_target.size
  }

  claim if succeeds {
    every surface in result.surfaces { @sites.are_honored_by(surface) }
  }

  claim if succeeds {
    every index, numbers in supplied {
      hidden = @settled(seed_at(seeds, index)).runs
      walked = @walk(path_through(@sites, numbers.order), numbers.normals, 1, hidden)
      @shows(result.surfaces[index], walked, 0)
    }
  }

  claim if seeds.size < supplied.size and not @sites.limits.is_empty() { fails }

  target_count = @sites.of_target.size
  if supplied.find_where(numbers => not numbers.suits(target_count)) is some(index) {
    fail :bad_random_numbers(index)
  }

  if not @sites.limits.is_empty() and seeds.size < supplied.size {
    fail :bad_random_numbers(seeds.size)
  }

  surfaces = parallel.filled_by(supplied.size, index => @surface_at(supplied, seeds, index))
  Ensemble.new(surfaces, target_count)
}

// Returns a list of just this surface's seed. A field with no non-detects needn't be given one.
fn seed_at(seeds: [u64], index: Size) -> List<u64> {
  if seeds.get(index) is some(seed) { [seed] } else { [] }
}

fn Field.draw_batch(self, seed: u64, batch: Size, count: Size) -> List<List<F64>> fails Refusal {
  claim if succeeds {
    result.size == count and every surface in result { @sites.are_honored_by(surface) }
  }

  claim if succeeds {
    numbers = numbers_for_batch(seed, batch, @sites.of_target.size, count)
    walked = @walk(path_through(@sites, numbers.0), numbers.1, count, @settled(numbers.2).runs)
    every index, surface in result { @shows(surface, walked, index) }
  }

  (order, normals, seeds) = numbers_for_batch(seed, batch, @sites.of_target.size, count)
  @surfaces_along(order, normals, count, seeds)
}

fn Field.surface_at(self, supplied: [RandomNumbers], seeds: [u64], index: Size) -> List<F64>
    fails Refusal {
  proved require index < supplied.size
    and lists_every_target(supplied[index].order, @sites.of_target.size)
  claim if succeeds { @sites.are_honored_by(result) }
  claim if succeeds {
    hidden = @settled(seed_at(seeds, index)).runs
    walked = @walk(path_through(@sites, supplied[index].order), supplied[index].normals, 1, hidden)
    @shows(result, walked, 0)
  }

  @surfaces_along(supplied[index].order, supplied[index].normals, 1, seed_at(seeds, index))[0]
}

// Draws `count` surfaces on one path. `normals` has a run of `count` numbers for each target. If
// there are non-detects, `seeds` has one for each surface.
fn Field.surfaces_along(
  self,
  order: [Int],
  normals: [F64],
  count: Size,
  seeds: [u64] = [],
) -> List<List<F64>> fails Refusal {
  proved require lists_every_target(order, @sites.of_target.size)
  claim if succeeds {
    result.size == count and every surface in result { @sites.are_honored_by(surface) }
  }

  claim if succeeds {
    walked = @walk(path_through(@sites, order), normals, count, @settled(seeds).runs)
    every index, surface in result { @shows(surface, walked, index) }
  }

  hidden = @settled(seeds)
  if hidden.has_runaway { fail :unstable }

  scores = @walk(path_through(@sites, order), normals, count, hidden.runs)
  if scores.have_run_away() { fail :unstable }

  List.filled_by(count, index => @surface_of(scores, index))
}

// True if each unmeasured target has the value of its site's score on the surface with this index,
// or its limit if that's lower.
spec fn Field.shows(self, surface: [F64], scores: Scores, index: Int) -> Bool {
  opaque

  surface.size == @sites.of_target.size and every target, site in @sites.of_target {
    site < @sites.measured_values.size
      or is_capped(
        surface[target],
        @scale.value_of(scores.score(site, index)),
        @sites.limit_at(site),
      )
  }
}

spec fn is_capped(shown: F64, value: F64, limit: F64?) -> Bool {
  identical(shown, if limit is some(most) and not (value <= most) { most } else { value })
}

// A measured value is copied, since converting it to a score and back would round it.
fn Field.surface_of(self, scores: Scores, index: Size) -> List<F64> {
  proved require index < scores.count and every site in 0..@sites.points.size { scores.knows(site) }
  claim @sites.are_honored_by(result)
  claim @shows(result, scores, index)

  @sites.of_target.map(site => {
    @sites.measured_values.get(site) else @value_at(site, scores.get(site, index))
  })
}

// A score that's within its limit can be rounded to a value that isn't.
fn Field.value_at(self, site: Size, score: F64) -> F64 {
  value = @scale.value_of(score)
  if @sites.limit_at(site) is some(limit) and not (value <= limit) { limit } else { value }
}
