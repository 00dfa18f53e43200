// Draws a field's surfaces: settles their hidden values, walks their path, and turns the scores
// into values.

part of field

// Draws `count` surfaces. It uses every core, and the result doesn't depend on how many there are.
// Surfaces that share a path share nearly all of the work, but also that path's slight bias.
pub fn Field.draw(self, count: Size, edit rng: random.Rng, surfaces_per_path: Size = 1) -> Ensemble
    fails Refusal {
  require surfaces_per_path >= 1
  claim if succeeds {
    result.surfaces.size == count and result.target_count == @sites.of_target.size
  }

  claim if succeeds {
    every surface in result.surfaces { @sites.are_honored_by(surface) }
  }

  claim if succeeds {
    planned = Plan {
      seed: next_seed(old rng),
      target_count: result.target_count,
      count,
      surfaces_per_path,
    }

    every index in 0..count.ceil_div(surfaces_per_path) {
      first = index * surfaces_per_path
      scores = @scores_from(planned.batch(index))
      every i in 0..min(surfaces_per_path, count - first) {
        @shows(result.surfaces[first + i], scores, i)
      }
    }
  }

  plan = Plan { seed: rng.next(), target_count: @sites.of_target.size, count, surfaces_per_path }
  batches = parallel.filled_by(plan.batch_count(), index => @draw_batch(plan.batch(index)))
  Ensemble.new(plan.joined(batches), plan.target_count)
}

// A claim can't edit a generator, so it asks a copy.
fn next_seed(rng: random.Rng) -> u64 {
  var same = copy rng
  same.next()
}

// Draws one surface from each item of `supplied`, for a caller that has its own random numbers.
// If there are non-detects, each surface also needs a seed of its own, for its hidden values.
pub fn Field.draw_from(self, supplied: [RandomNumbers], seeds: [u64] = []) -> Ensemble
    fails Refusal {
  claim if succeeds {
    result.surfaces.size == supplied.size and result.target_count == @sites.of_target.size
  }

  claim if succeeds {
    every surface in result.surfaces { @sites.are_honored_by(surface) }
  }

  claim if succeeds {
    every index, surface in result.surfaces {
      @shows(surface, @scores_from(Batch.of_one(supplied[index], seeds.get(index))), 0)
    }
  }

  claim if seeds.size < supplied.size and not @sites.limits.is_empty() { fails }

  target_count = @sites.of_target.size
  if supplied.find_where(numbers => not numbers.suits(target_count)) is some(index) {
    fail :bad_random_numbers(index)
  }

  if not @sites.limits.is_empty() and seeds.size < supplied.size {
    fail :bad_random_numbers(seeds.size)
  }

  surfaces =
    parallel.filled_by(supplied.size, index => @draw_one(supplied[index], seeds.get(index)))
  prove every index, surface in surfaces {
    @shows(surface, @scores_from(Batch.of_one(supplied[index], seeds.get(index))), 0)
  }

  Ensemble.new(surfaces, target_count)
}

fn Field.draw_one(self, numbers: RandomNumbers, seed: u64?) -> List<F64> fails Refusal {
  proved require lists_every_target(numbers.order, @sites.of_target.size)
  claim if succeeds { @sites.are_honored_by(result) }
  claim if succeeds { @shows(result, @scores_from(Batch.of_one(numbers, seed)), 0) }

  @draw_batch(Batch.of_one(numbers, seed))[0]
}

fn Field.draw_batch(self, batch: Batch) -> List<List<F64>> fails Refusal {
  proved require lists_every_target(batch.order, @sites.of_target.size)
  claim if succeeds {
    result.size == batch.surface_count()
      and every surface in result { @sites.are_honored_by(surface) }
  }

  claim if succeeds {
    every index, surface in result { @shows(surface, @scores_from(batch), index) }
  }

  hidden = @settled(batch.seeds)
  if hidden.has_runaway { fail :unstable }

  scores =
    @walk(path_through(@sites, batch.order), batch.normals, batch.surface_count(), hidden.runs)
  if scores.have_run_away() { fail :unstable }

  List.filled_by(batch.surface_count(), index => @surface_of(scores, index))
}

// The scores that a batch's numbers lead to. Only claims use this, to tie the surfaces that a
// caller gets to what `walk` claims.
fn Field.scores_from(self, batch: Batch) -> Scores {
  proved require lists_every_target(batch.order, @sites.of_target.size)

  hidden = @settled(batch.seeds).runs
  @walk(path_through(@sites, batch.order), batch.normals, batch.surface_count(), hidden)
}

// True if each unmeasured target has the value of its site's score on the surface with this index,
// or its limit if that's lower.
spec fn Field.shows(self, surface: [F64], scores: Scores, index: Int) -> Bool {
  opaque

  surface.size == @sites.of_target.size and every target, site in @sites.of_target {
    site < @sites.measured_values.size
      or is_capped(
        surface[target],
        @scale.value_of(scores.score(site, index)),
        @sites.limit_at(site),
      )
  }
}

spec fn is_capped(shown: F64, value: F64, limit: F64?) -> Bool {
  identical(shown, if limit is some(most) and not (value <= most) { most } else { value })
}

// A measured value is copied, since converting it to a score and back would round it.
fn Field.surface_of(self, scores: Scores, index: Size) -> List<F64> {
  proved require index < scores.count and every site in 0..@sites.points.size { scores.knows(site) }
  claim @sites.are_honored_by(result)
  claim @shows(result, scores, index)

  @sites.of_target.map(site => {
    @sites.measured_values.get(site) else @value_at(site, scores.get(site, index))
  })
}

// A score that's within its limit can be rounded to a value that isn't.
fn Field.value_at(self, site: Size, score: F64) -> F64 {
  value = @scale.value_of(score)
  if @sites.limit_at(site) is some(limit) and not (value <= limit) { limit } else { value }
}
