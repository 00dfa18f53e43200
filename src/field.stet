// The simulation itself.

import parallel
import random
import ./cells { starting_shares }
import ./distribution { Distribution, Scale }
import ./ensemble { Ensemble }
import ./fitting { fit_all, is_fit_for, obeys_search_and_octants }
import ./geometry { Point }
import ./neighbors { Finder, Search }
import ./numbers { is_length }
import ./path {
  RandomNumbers, earlier_turns_are_known, is_known_after, lists_every_target, numbers_for_batch,
  path_through, turns_along, visits_each_site_once,
}
import ./refusal { CellSizeRefusal, NonDetectRefusal, OctantRefusal, Refusal }
import ./scores { Draw, Fit, Scores }
import ./settling { has_no_repeats, have_run_away, settle, settling_order }
import ./sites { Measurement, NonDetect, Sites, are_consistent, are_within_limits }
import ./variogram { Variogram }

// Inputs that have been checked and indexed, from which any number of surfaces can be drawn.
pub type Field {
  internal readonly sites: Sites,
  variogram: Variogram,
  finder: Finder,
  scale: Scale,
  measured_scores: List<F64>,
  limit_scores: List<F64>,
}
  claim @finder.indexes(@sites.points)
  claim @measured_scores.size == @sites.measured_values.size
  claim every site, value in @sites.measured_values {
    identical(@measured_scores[site], @scale.score_of(value))
  }
  claim @limit_scores.size == @sites.limits.size
  claim every position, limit in @sites.limits {
    identical(@limit_scores[position], @scale.score_of_limit(limit))
  }

pub fn Field.new(
  measurements: [Measurement],
  targets: [Point],
  distribution: Distribution,
  variogram: Variogram,
  search: Search,
) -> Field fails Refusal {
  claim succeeds
    == (measurements.all(each => each.is_usable())
      and targets.all(each => each.is_usable())
      and are_consistent(measurements)
      and variogram.is_valid()
      and distribution.suits(measurements.map(each => each.value))
      and search.max_neighbors >= 1
      and search.within.is_usable())
  claim if succeeds {
    identical(result.finder.search, search)
      and result.finder.max_per_octant() is none
      and identical(result.variogram, variogram)
  }

  claim if succeeds {
    every index, target in targets { result.sites.points[result.sites.of_target[index]] == target }
  }

  claim if succeeds {
    every site in 0..result.sites.measured_values.size {
      result.sites.comes_from(site, measurements)
    }
  }

  claim if succeeds { result.sites.limits.is_empty() }

  Field.with_non_detects(
    measurements,
    [],
    targets,
    distribution,
    variogram,
    search,
  ) catch NonDetectRefusal(_) {
    panic("there are no non-detects to refuse")
  }
}

// Like `new`, for a survey in which some readings only say that the value is at most a limit.
pub fn Field.with_non_detects(
  measurements: [Measurement],
  non_detects: [NonDetect],
  targets: [Point],
  distribution: Distribution,
  variogram: Variogram,
  search: Search,
) -> Field fails Refusal | NonDetectRefusal {
  claim succeeds
    == (measurements.all(each => each.is_usable())
      and non_detects.all(each => each.is_usable())
      and targets.all(each => each.is_usable())
      and are_consistent(measurements)
      and are_within_limits(measurements, non_detects)
      and variogram.is_valid()
      and distribution.suits(measurements.map(each => each.value))
      and non_detects.all(each => distribution.allows_limit(each.limit))
      and search.max_neighbors >= 1
      and search.within.is_usable())
  claim if succeeds {
    identical(result.finder.search, search)
      and result.finder.max_per_octant() is none
      and identical(result.variogram, variogram)
  }

  claim if succeeds {
    every index, target in targets { result.sites.points[result.sites.of_target[index]] == target }
  }

  claim if succeeds {
    every site in 0..result.sites.measured_values.size {
      result.sites.comes_from(site, measurements)
    }
  }

  claim if succeeds {
    every position in 0..result.sites.limits.size {
      result.sites.limit_comes_from(position, non_detects)
    }
  }

  sites = Sites.new(measurements, targets, non_detects)
  variogram.validate()
  distribution.validate(sites.measured_values)
  if non_detects.find_where(each => not distribution.allows_limit(each.limit)) is some(index) {
    fail NonDetectRefusal.limit_out_of_bounds(index)
  }

  scale = Scale.new(distribution, variogram.variance(), sites.measured_values, sites.limits)
  finder = Finder.new(sites.points, search)
  Field.with_scale(sites, variogram, finder, scale)
}

// Returns the field with a histogram in which crowded readings count for less. Space is divided
// into cubes of this size, and each cube that has a reading starts with an equal share.
pub fn Field.with_cell_size(take self, cell_size: F64) -> Field fails CellSizeRefusal {
  claim succeeds == ((old self).has_histogram() and is_length(cell_size))

  // Only the histogram changes, along with the scores that come from it.
  claim if succeeds {
    identical(result.sites, old @sites)
      and identical(result.finder, old @finder)
      and identical(result.variogram, old @variogram)
      and result.has_histogram()
  }

  Field { sites, variogram, finder, scale, .. } = take self
  :histogram(histogram) = scale else fail :cell_size_without_histogram
  if not is_length(cell_size) { fail :bad_cell_size }

  shares = starting_shares(sites.points[..sites.reading_count()], cell_size)
  reweighted = histogram.reweighted(sites.measured_values, sites.limits, shares)
  Field.with_scale(sites, variogram, finder, :histogram(reweighted))
}

internal spec fn Field.has_histogram(self) -> Bool { @scale is :histogram(_) }

// Returns the field with at most this many neighbors from each octant around a location, so that a
// crowd on one side can't take every place. Octants lie along x, y and z, whatever the search's
// angles are.
pub fn Field.with_max_per_octant(take self, max_per_octant: Int) -> Field fails OctantRefusal {
  claim succeeds == (max_per_octant >= 1)
  claim if succeeds {
    result.finder.max_per_octant() == max_per_octant
      and identical(result.finder.search, old @finder.search)
      and identical(result.sites, old @sites)
      and identical(result.variogram, old @variogram)
      and identical(result.scale, old @scale)
  }

  Field { ..self, finder: (take @finder).with_max_per_octant(max_per_octant) }
}

fn Field.with_scale(
  take sites: Sites,
  take variogram: Variogram,
  take finder: Finder,
  take scale: Scale,
) -> Field {
  proved require finder.indexes(sites.points)

  measured_scores = sites.measured_values.map(value => scale.score_of(value))
  limit_scores = sites.limits.map(limit => scale.score_of_limit(limit))
  Field { sites, variogram, finder, scale, measured_scores, limit_scores }
}

// Draws `count` surfaces. It uses every core, and the result doesn't depend on how many there are.
// Surfaces that share a path share nearly all of the work, but also that path's slight bias.
pub fn Field.draw(self, count: Size, edit rng: random.Rng, surfaces_per_path: Size = 1) -> Ensemble
    fails Refusal {
  require surfaces_per_path >= 1
  claim if succeeds {
    result.surfaces.size == count and result.target_count == @sites.of_target.size
  }

  claim if succeeds {
    every surface in result.surfaces { @sites.are_honored_by(surface) }
  }

  claim if succeeds {
    every batch in 0..count.ceil_div(surfaces_per_path) {
      first = batch * surfaces_per_path
      size = min(surfaces_per_path, count - first)
      numbers = numbers_for_batch(next_seed(old rng), batch, @sites.of_target.size, size)
      walked = @walk(path_through(@sites, numbers.0), numbers.1, size, @settled(numbers.2).runs)
      every index in 0..size { @shows(result.surfaces[first + index], walked, index) }
    }
  }

  seed = rng.next()
  prove seed == next_seed(old rng)
  batches = parallel.filled_by(count.ceil_div(surfaces_per_path), index => {
    @draw_batch(seed, index, min(surfaces_per_path, count - index * surfaces_per_path))
  })

  prove every index, batch in batches {
    batch.size == min(surfaces_per_path, count - index * surfaces_per_path)
  }

  prove every batch in batches {
    every surface in batch { @sites.are_honored_by(surface) }
  }

  prove every index, batch in batches {
    size = min(surfaces_per_path, count - index * surfaces_per_path)
    numbers = numbers_for_batch(seed, index, @sites.of_target.size, size)
    walked = @walk(path_through(@sites, numbers.0), numbers.1, size, @settled(numbers.2).runs)
    every i, surface in batch { @shows(surface, walked, i) }
  }

  Ensemble.new(joined(batches, surfaces_per_path, count), @sites.of_target.size)
}

// A claim can't edit a generator, so it asks a copy.
fn next_seed(rng: random.Rng) -> u64 {
  var same = copy rng
  same.next()
}

// Unlike `flatten`, this moves the surfaces. Each batch but the last has `per_batch` of them.
fn joined(take batches: List<List<List<F64>>>, per_batch: Size, count: Size) -> List<List<F64>> {
  proved require per_batch >= 1 and batches.size == count.ceil_div(per_batch)
  proved require every index, batch in batches {
    batch.size == min(per_batch, count - index * per_batch)
  }

  claim result.size == count
  claim every surface in result {
    any batch in old batches {
      any original in batch { identical(surface, original) }
    }
  }

  claim every index, batch in old batches {
    every i, surface in batch { identical(result[index * per_batch + i], surface) }
  }

  var surfaces = List<List<F64>>()
  for done, batch in take batches {
    invariant surfaces.size == min(count, done * per_batch)

    surfaces.append(batch)
  }

  surfaces
}

// Draws one surface from each item of `supplied`, for a caller that has its own random numbers.
// If there are non-detects, each surface also needs a seed of its own, for its hidden values.
pub fn Field.draw_from(self, supplied: [RandomNumbers], seeds: [u64] = []) -> Ensemble
    fails Refusal {
  claim if succeeds {
    result.surfaces.size == supplied.size and result.target_count == @sites.of_target.size
  }

  claim if succeeds {
    every surface in result.surfaces { @sites.are_honored_by(surface) }
  }

  claim if succeeds {
    every index, numbers in supplied {
      hidden = @settled(seed_at(seeds, index)).runs
      walked = @walk(path_through(@sites, numbers.order), numbers.normals, 1, hidden)
      @shows(result.surfaces[index], walked, 0)
    }
  }

  claim if seeds.size < supplied.size and not @sites.limits.is_empty() { fails }

  target_count = @sites.of_target.size
  if supplied.find_where(numbers => not numbers.suits(target_count)) is some(index) {
    fail :bad_random_numbers(index)
  }

  if not @sites.limits.is_empty() and seeds.size < supplied.size {
    fail :bad_random_numbers(seeds.size)
  }

  surfaces = parallel.filled_by(supplied.size, index => @surface_at(supplied, seeds, index))
  Ensemble.new(surfaces, target_count)
}

// Returns a list of just this surface's seed. A field with no non-detects needn't be given one.
fn seed_at(seeds: [u64], index: Size) -> List<u64> {
  if seeds.get(index) is some(seed) { [seed] } else { [] }
}

fn Field.draw_batch(self, seed: u64, batch: Size, count: Size) -> List<List<F64>> fails Refusal {
  claim if succeeds {
    result.size == count and every surface in result { @sites.are_honored_by(surface) }
  }

  claim if succeeds {
    numbers = numbers_for_batch(seed, batch, @sites.of_target.size, count)
    walked = @walk(path_through(@sites, numbers.0), numbers.1, count, @settled(numbers.2).runs)
    every index, surface in result { @shows(surface, walked, index) }
  }

  (order, normals, seeds) = numbers_for_batch(seed, batch, @sites.of_target.size, count)
  @surfaces_along(order, normals, count, seeds)
}

fn Field.surface_at(self, supplied: [RandomNumbers], seeds: [u64], index: Size) -> List<F64>
    fails Refusal {
  proved require index < supplied.size
    and lists_every_target(supplied[index].order, @sites.of_target.size)
  claim if succeeds { @sites.are_honored_by(result) }
  claim if succeeds {
    hidden = @settled(seed_at(seeds, index)).runs
    walked = @walk(path_through(@sites, supplied[index].order), supplied[index].normals, 1, hidden)
    @shows(result, walked, 0)
  }

  @surfaces_along(supplied[index].order, supplied[index].normals, 1, seed_at(seeds, index))[0]
}

// Draws `count` surfaces on one path. `normals` has a run of `count` numbers for each target. If
// there are non-detects, `seeds` has one for each surface.
fn Field.surfaces_along(
  self,
  order: [Int],
  normals: [F64],
  count: Size,
  seeds: [u64] = [],
) -> List<List<F64>> fails Refusal {
  proved require lists_every_target(order, @sites.of_target.size)
  claim if succeeds {
    result.size == count and every surface in result { @sites.are_honored_by(surface) }
  }

  claim if succeeds {
    walked = @walk(path_through(@sites, order), normals, count, @settled(seeds).runs)
    every index, surface in result { @shows(surface, walked, index) }
  }

  hidden = @settled(seeds)
  if hidden.has_runaway { fail :unstable }

  scores = @walk(path_through(@sites, order), normals, count, hidden.runs)
  if scores.have_run_away() { fail :unstable }

  List.filled_by(count, index => @surface_of(scores, index))
}

// True if each unmeasured target has the value of its site's score on the surface with this index,
// or its limit if that's lower.
spec fn Field.shows(self, surface: [F64], scores: Scores, index: Int) -> Bool {
  opaque

  surface.size == @sites.of_target.size and every target, site in @sites.of_target {
    site < @sites.measured_values.size
      or is_capped(
        surface[target],
        @scale.value_of(scores.score(site, index)),
        @sites.limit_at(site),
      )
  }
}

spec fn is_capped(shown: F64, value: F64, limit: F64?) -> Bool {
  identical(shown, if limit is some(most) and not (value <= most) { most } else { value })
}

// A measured value is copied, since converting it to a score and back would round it.
fn Field.surface_of(self, scores: Scores, index: Size) -> List<F64> {
  proved require index < scores.count and every site in 0..@sites.points.size { scores.knows(site) }
  claim @sites.are_honored_by(result)
  claim @shows(result, scores, index)

  @sites.of_target.map(site => {
    @sites.measured_values.get(site) else @value_at(site, scores.get(site, index))
  })
}

// A score that's within its limit can be rounded to a value that isn't.
fn Field.value_at(self, site: Size, score: F64) -> F64 {
  value = @scale.value_of(score)
  if @sites.limit_at(site) is some(limit) and not (value <= limit) { limit } else { value }
}

// `runs` has, for each non-detect, its hidden score on each surface.
type Settled { runs: List<List<F64>>, has_runaway: Bool }

// Settles the hidden scores of one surface for each seed.
fn Field.settled(self, seeds: [u64]) -> Settled {
  claim result.runs.size == @limit_scores.size

  if @limit_scores.is_empty() { return Settled { runs: [], has_runaway: false } }

  var runs = @limit_scores.map(_ => List<F64>()), has_runaway = false
  for seed in seeds {
    var rng = random.stream(seed, hidden_stream)
    fits = @fits_for_settling(settling_order(@limit_scores, edit rng))
    hidden = settle(fits, @measured_scores, @limit_scores, edit rng)
    if have_run_away(hidden, fits, @measured_scores, @limit_scores) { has_runaway = true }
    for position, score in hidden { runs[position].push(score) }
  }

  Settled { runs, has_runaway }
}

// A caller may have made a surface's other numbers from the same seed, so this is a far-off stream.
const hidden_stream = 1 << 61

// Fits each non-detect in this order to the measurements and the earlier ones.
fn Field.fits_for_settling(self, order: [Size]) -> List<Fit> {
  proved require has_no_repeats(order)

  spec first = @measured_scores.size
  claim result.size == order.size and every step, fit in result {
    fit.site == first + order[step]
      and obeys_search_and_octants(fit, @finder)
      and every (neighbor, _) in fit.weights {
        neighbor < first or any earlier in order[..step] { neighbor == first + earlier }
      }
  }

  sites = order.map(position => Size(@measured_scores.size + position))
  never_known = Int.max_value()
  var turns = List.filled_by(@sites.points.size, site => if site < @measured_scores.size {
    -1
  } else {
    never_known
  })

  for step, site in sites {
    invariant every done, earlier in sites[..step] {
      earlier < turns.size and turns[earlier] == done
    }

    invariant every other, turn in turns {
      other < first or turn == never_known or (0 <= turn < step and sites[turn] == other)
    }

    turns[site] = step
  }

  var fits = List<Fit>()
  fit_all(sites, @variogram, @finder, @finder.schedule(turns), edit fits)
  fits
}

// A path is walked in this many legs. Longer ones make better use of the cache, but need more
// memory.
const leg_count = 16

// Draws the site of each target on the path in turn.
fn Field.walk(self, path: [Int], normals: [F64], count: Size, hidden: [List<F64>]) -> Scores {
  proved require visits_each_site_once(@sites, path) and hidden.size == @limit_scores.size
  claim result.count == count and @has_walked(path, normals, hidden, result)

  schedule = @finder.schedule(turns_along(@sites, path))
  var scores = Scores.new(@sites.points.size, @measured_scores, count, hidden)
  var fits = List<Fit>(), start = 0
  while start < path.size {
    // Each leg starts where the last one ended.
    invariant 0 <= start <= path.size
    invariant scores.count == count and @has_walked(path[..start], normals, hidden, scores)
    decreases path.size - start

    leg = path[start..].first_items(path.size / leg_count + 1)
    fit_all(leg.map(target => @sites.of_target[target]), @variogram, @finder, schedule, edit fits)
    for step, target in leg {
      invariant scores.count == count and @has_walked(path[..start + step], normals, hidden, scores)

      prove is_fit_for(fits[step], @sites.of_target[target], @finder, schedule)
      proof earlier_turns_are_known(@sites, path, schedule.turns, start + step)
      scores.draw(fits[step], normals.chunk(target, count))
    }

    start += leg.size
  }

  scores
}

// True if the scores came from the readings and from one draw for each of these steps.
spec fn Field.has_walked(
  self,
  steps: [Int],
  normals: [F64],
  hidden: [List<F64>],
  scores: Scores,
) -> Bool {
  scores.is_known.size == @sites.points.size
    and every site, is_known in scores.is_known { is_known == is_known_after(@sites, steps, site) }
    and every site, score in @measured_scores {
      every surface in 0..scores.count { identical(scores.score(site, surface), score) }
    }
    and every position, run in hidden {
      run.size == scores.count and every surface, score in run {
        identical(scores.score(@measured_scores.size + position, surface), score)
      }
    }
    and scores.draws.size == steps.size
    and every step, draw in scores.draws {
      @is_draw_for(draw, steps[step], normals, scores.count)
        and every (neighbor, _) in draw.fit.weights {
          is_known_after(@sites, steps[..step], neighbor)
        }
    }
}

// True if the draw had the target's own fit and its own normal numbers.
spec fn Field.is_draw_for(self, draw: Draw, target: Int, normals: [F64], count: Int) -> Bool {
  0 <= target < @sites.of_target.size
    and draw.fit.site == @sites.of_target[target]
    and obeys_search_and_octants(draw.fit, @finder)
    and 0 <= target * count <= target * count + count <= normals.size
    and identical(draw.normals, normals[target * count..target * count + count])
}
