// Checks the caller's inputs, and builds a field from them. The parts draw its surfaces.

part field/drawing, field/hidden, field/walk

import parallel
import random
import ./batch { Batch, Plan }
import ./cells { starting_shares }
import ./distribution { Distribution, Scale }
import ./ensemble { Ensemble }
import ./fitting { fit_all, is_fit_for, obeys_search_and_octants }
import ./geometry { Point }
import ./neighbors { Finder, Search }
import ./numbers { is_length }
import ./path {
  RandomNumbers, earlier_turns_are_known, is_known_after, lists_every_target, path_through,
  turns_along, visits_each_site_once,
}
import ./refusal { CellSizeRefusal, NonDetectRefusal, OctantRefusal, Refusal }
import ./scores { Draw, Fit, Scores }
import ./settling { has_no_repeats, have_run_away, settle, settling_order }
import ./sites { Measurement, NonDetect, Sites, are_consistent, are_within_limits }
import ./variogram { Variogram }

// Inputs that have been checked and indexed, from which any number of surfaces can be drawn.
pub type Field {
  internal readonly sites: Sites,
  variogram: Variogram,
  finder: Finder,
  scale: Scale,
  measured_scores: List<F64>,
  limit_scores: List<F64>,
}
  claim @finder.indexes(@sites.points)
  claim @measured_scores.size == @sites.measured_values.size
  claim every site, value in @sites.measured_values {
    identical(@measured_scores[site], @scale.score_of(value))
  }
  claim @limit_scores.size == @sites.limits.size
  claim every position, limit in @sites.limits {
    identical(@limit_scores[position], @scale.score_of_limit(limit))
  }

// This is for proved.stet. It isn't a method, so that the package's users don't see it.
pub spec fn sites_of(field: Field) -> Sites { field.sites }

pub fn Field.new(
  measurements: [Measurement],
  targets: [Point],
  distribution: Distribution,
  variogram: Variogram,
  search: Search,
) -> Field fails Refusal {
  claim succeeds
    == (measurements.all(each => each.is_usable())
      and targets.all(each => each.is_usable())
      and are_consistent(measurements)
      and variogram.is_valid()
      and distribution.suits(measurements.map(each => each.value))
      and search.max_neighbors >= 1
      and search.within.is_usable())
  claim if succeeds {
    identical(result.finder.search, search)
      and result.finder.max_per_octant() is none
      and identical(result.variogram, variogram)
  }

  claim if succeeds {
    every index, target in targets { result.sites.points[result.sites.of_target[index]] == target }
  }

  claim if succeeds {
    every site in 0..result.sites.measured_values.size {
      result.sites.comes_from(site, measurements)
    }
  }

  claim if succeeds { result.sites.limits.is_empty() }

  Field.with_non_detects(
    measurements,
    [],
    targets,
    distribution,
    variogram,
    search,
  ) catch NonDetectRefusal(_) {
    panic("there are no non-detects to refuse")
  }
}

// Like `new`, for a survey in which some readings only say that the value is at most a limit.
pub fn Field.with_non_detects(
  measurements: [Measurement],
  non_detects: [NonDetect],
  targets: [Point],
  distribution: Distribution,
  variogram: Variogram,
  search: Search,
) -> Field fails Refusal | NonDetectRefusal {
  claim succeeds
    == (measurements.all(each => each.is_usable())
      and non_detects.all(each => each.is_usable())
      and targets.all(each => each.is_usable())
      and are_consistent(measurements)
      and are_within_limits(measurements, non_detects)
      and variogram.is_valid()
      and distribution.suits(measurements.map(each => each.value))
      and non_detects.all(each => distribution.allows_limit(each.limit))
      and search.max_neighbors >= 1
      and search.within.is_usable())
  claim if succeeds {
    identical(result.finder.search, search)
      and result.finder.max_per_octant() is none
      and identical(result.variogram, variogram)
  }

  claim if succeeds {
    every index, target in targets { result.sites.points[result.sites.of_target[index]] == target }
  }

  claim if succeeds {
    every site in 0..result.sites.measured_values.size {
      result.sites.comes_from(site, measurements)
    }
  }

  claim if succeeds {
    every position in 0..result.sites.limits.size {
      result.sites.limit_comes_from(position, non_detects)
    }
  }

  sites = Sites.new(measurements, targets, non_detects)
  variogram.validate()
  distribution.validate(sites.measured_values)
  if non_detects.find_where(each => not distribution.allows_limit(each.limit)) is some(index) {
    fail NonDetectRefusal.limit_out_of_bounds(index)
  }

  scale = Scale.new(distribution, variogram.variance(), sites.measured_values, sites.limits)
  finder = Finder.new(sites.points, search)
  Field.with_scale(sites, variogram, finder, scale)
}

// Returns the field with a histogram in which crowded readings count for less. Space is divided
// into cubes of this size, and each cube that has a reading starts with an equal share.
pub fn Field.with_cell_size(take self, cell_size: F64) -> Field fails CellSizeRefusal {
  claim succeeds == ((old self).has_histogram() and is_length(cell_size))

  // Only the histogram changes, along with the scores that come from it.
  claim if succeeds {
    identical(result.sites, old @sites)
      and identical(result.finder, old @finder)
      and identical(result.variogram, old @variogram)
      and result.has_histogram()
  }

  Field { sites, variogram, finder, scale, .. } = take self
  :histogram(histogram) = scale else fail :cell_size_without_histogram
  if not is_length(cell_size) { fail :bad_cell_size }

  shares = starting_shares(sites.points[..sites.reading_count()], cell_size)
  reweighted = histogram.reweighted(sites.measured_values, sites.limits, shares)
  Field.with_scale(sites, variogram, finder, :histogram(reweighted))
}

internal spec fn Field.has_histogram(self) -> Bool { @scale is :histogram(_) }

// Returns the field with at most this many neighbors from each octant around a location, so that a
// crowd on one side can't take every place. Octants lie along x, y and z, whatever the search's
// angles are.
pub fn Field.with_max_per_octant(take self, max_per_octant: Int) -> Field fails OctantRefusal {
  claim succeeds == (max_per_octant >= 1)
  claim if succeeds {
    result.finder.max_per_octant() == max_per_octant
      and identical(result.finder.search, old @finder.search)
      and identical(result.sites, old @sites)
      and identical(result.variogram, old @variogram)
      and identical(result.scale, old @scale)
  }

  Field { ..self, finder: (take @finder).with_max_per_octant(max_per_octant) }
}

fn Field.with_scale(
  take sites: Sites,
  take variogram: Variogram,
  take finder: Finder,
  take scale: Scale,
) -> Field {
  proved require finder.indexes(sites.points)

  measured_scores = sites.measured_values.map(value => scale.score_of(value))
  limit_scores = sites.limits.map(limit => scale.score_of_limit(limit))
  Field { sites, variogram, finder, scale, measured_scores, limit_scores }
}
