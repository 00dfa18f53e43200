// The simulation itself.

import parallel
import random
import ./distribution { Distribution, Scale }
import ./ensemble { Ensemble }
import ./geometry { Point }
import ./kriging { Kriging }
import ./neighbors { Finder, Neighbor, Schedule, Search }
import ./path { RandomNumbers, path_through, turns_along }
import ./refusal { Refusal }
import ./sites { Measurement, Sites }
import ./variogram { Variogram }

// Inputs that have been checked and indexed, from which any number of surfaces can be drawn.
pub type Field {
  sites: Sites,
  variogram: Variogram,
  finder: Finder,
  scale: Scale,
  measured_scores: List<F64>,
}

pub fn Field.new(
  measurements: [Measurement],
  targets: [Point],
  distribution: Distribution,
  variogram: Variogram,
  search: Search,
) -> Field fails Refusal {
  sites = Sites.new(measurements, targets)
  variogram.validate()
  scale = Scale.new(distribution, variogram.variance(), sites.measured_values)
  finder = Finder.new(sites.points, search)
  measured_scores = sites.measured_values.map(value => scale.score_of(value))
  Field { sites, variogram, finder, scale, measured_scores }
}

// Draws `count` surfaces. It uses every core, and the result doesn't depend on how many there are.
pub fn Field.draw(self, count: Size, edit rng: random.Rng) -> Ensemble fails Refusal {
  target_count = @sites.of_target.size
  seed = rng.next()
  surfaces = parallel.filled_by(count, index => {
    var stream = random.stream(seed, index)
    @surface(RandomNumbers.generate(target_count, edit stream))
  })

  Ensemble.new(surfaces, target_count)
}

// Draws one surface from each item of `supplied`, for a caller that has its own random numbers.
pub fn Field.draw_from(self, supplied: [RandomNumbers]) -> Ensemble fails Refusal {
  target_count = @sites.of_target.size
  if supplied.find_where(numbers => not numbers.suits(target_count)) is some(index) {
    fail :bad_random_numbers(index)
  }

  Ensemble.new(parallel.map(supplied, numbers => @surface(numbers)), target_count)
}

fn Field.surface(self, numbers: RandomNumbers) -> List<F64> fails Refusal {
  scores = @walk(path_through(@sites, numbers.order), numbers.normals)
  if has_run_away(scores, @measured_scores, numbers.normals) { fail :unstable }

  // A measured value is copied, since converting it to a score and back would round it.
  @sites.of_target.map(site => @sites.measured_values.get(site) else @scale.value_of(scores[site]))
}

// A path is walked in this many legs. Longer ones make better use of the cache, but need more
// memory.
const leg_count = 16

// Draws a score for each target on the path in turn, and returns the scores of all the sites.
fn Field.walk(self, path: [Int], normals: [F64]) -> List<F64> {
  schedule = @finder.schedule(turns_along(@sites, path))
  var scores = copy @measured_scores, fits = List<Fit>()
  scores.grow_to(@sites.points.size, F64.nan())

  for leg in path.chunks(path.size / leg_count + 1) {
    @fit_all(leg.map(target => @sites.of_target[target]), schedule, edit fits)
    for step, target in leg {
      var score = fits[step].spread * normals[target]
      for (neighbor, weight) in fits[step].weights { score += weight * scores[neighbor] }
      scores[@sites.of_target[target]] = score
    }
  }

  scores
}

// The distribution of one site's score: a weight for each neighboring site, and the spread.
type Fit { weights: List<(Size, F64)> = [], spread: F64 = 1.0 }

// Sets `fits[i]` for each `sites[i]`. A fit depends on where the neighbors are and not on their
// values, so this goes region by region. Following the path would miss the cache at every step.
fn Field.fit_all(self, sites: [Size], schedule: Schedule, edit fits: List<Fit>) {
  var by_region = List.filled_by(sites.size, step => step)
  by_region.sort_by_int(step => @finder.region_of(sites[step]))
  fits.grow_to(sites.size, Fit {})

  var kriging = Kriging.new(@variogram), neighbors = List<Neighbor>(), offsets = List<Point>()
  for step in by_region {
    center = @sites.points[sites[step]]
    @finder.find(sites[step], schedule, edit neighbors)
    offsets.clear()
    for neighbor in neighbors { offsets.push(@sites.points[neighbor.site].minus(center)) }
    kriging.fit(offsets)

    edit fit = fits[step]
    fit.spread = kriging.spread
    fit.weights.clear()
    for i, neighbor in neighbors { fit.weights.push((neighbor.site, kriging.weights[i])) }
  }
}

// A sound surface's scores are about as large as the numbers that went into it. These leave room
// for it to overshoot them, and for any run of luck.
const max_overshoot = 3.0
const max_luck = 10.0

// A very smooth model can magnify errors at each step, most of all if the order isn't random.
fn has_run_away(scores: [F64], measured_scores: [F64], normals: [F64]) -> Bool {
  limit = max_overshoot * max(largest_size(measured_scores), largest_size(normals)) + max_luck
  not scores.all(score => score.abs() <= limit)
}

fn largest_size(numbers: [F64]) -> F64 {
  var largest = 0.0
  for number in numbers { largest = max(largest, number.abs()) }
  largest
}
