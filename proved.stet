// Claims that span several calls, stated in terms of what the caller passes in.

import random
import ./randomfield {
  Distribution, Ensemble, Field, Measurement, NonDetect, Point, RandomNumbers, Search, Variogram,
}

spec fn passes_through(surface: [F64], targets: [Point], measurements: [Measurement]) -> Bool {
  surface.size == targets.size and every index, target in targets {
    every measurement in measurements {
      if measurement.at == target { surface[index] == measurement.value }
    }
  }
}

spec fn has_one_value_per_location(surface: [F64], targets: [Point]) -> Bool {
  surface.size == targets.size and every i, a in targets {
    every j, b in targets { a != b or identical(surface[i], surface[j]) }
  }
}

pub fn drawn_surfaces_pass_through_the_measurements(
  measurements: [Measurement],
  targets: [Point],
  distribution: Distribution,
  variogram: Variogram,
  search: Search,
  count: Size,
  edit rng: random.Rng,
  surfaces_per_path: Size,
) -> Ensemble {
  require surfaces_per_path >= 1
  claim if succeeds {
    result.surfaces.size == count and result.target_count == targets.size
  }

  claim if succeeds {
    every surface in result.surfaces { passes_through(surface, targets, measurements) }
  }

  claim if succeeds {
    every surface in result.surfaces { has_one_value_per_location(surface, targets) }
  }

  Field.new(measurements, targets, distribution, variogram, search)
    .draw(count, edit rng, surfaces_per_path)
}

pub fn so_do_surfaces_from_supplied_numbers(
  measurements: [Measurement],
  targets: [Point],
  distribution: Distribution,
  variogram: Variogram,
  search: Search,
  supplied: [RandomNumbers],
) -> Ensemble {
  claim if succeeds {
    result.surfaces.size == supplied.size and result.target_count == targets.size
  }

  claim if succeeds {
    every surface in result.surfaces { passes_through(surface, targets, measurements) }
  }

  claim if succeeds {
    every surface in result.surfaces { has_one_value_per_location(surface, targets) }
  }

  Field.new(measurements, targets, distribution, variogram, search).draw_from(supplied)
}

pub fn conflicting_measurements_are_refused(
  measurements: [Measurement],
  targets: [Point],
  distribution: Distribution,
  variogram: Variogram,
  search: Search,
) -> Field {
  claim if succeeds {
    every a in measurements {
      every b in measurements { a.at != b.at or a.value == b.value }
    }
  }

  Field.new(measurements, targets, distribution, variogram, search)
}

spec fn exceeds_no_detection_limit(
  surface: [F64],
  targets: [Point],
  non_detects: [NonDetect],
) -> Bool {
  surface.size == targets.size and every index, target in targets {
    every non_detect in non_detects {
      if non_detect.at == target { surface[index] <= non_detect.limit }
    }
  }
}

spec fn honors(
  surface: [F64],
  targets: [Point],
  measurements: [Measurement],
  non_detects: [NonDetect],
) -> Bool {
  exceeds_no_detection_limit(surface, targets, non_detects)
    and passes_through(surface, targets, measurements)
    and has_one_value_per_location(surface, targets)
}

pub fn drawn_surfaces_are_never_above_a_limit(
  measurements: [Measurement],
  non_detects: [NonDetect],
  targets: [Point],
  distribution: Distribution,
  variogram: Variogram,
  search: Search,
  count: Size,
  edit rng: random.Rng,
  surfaces_per_path: Size,
) -> Ensemble {
  require surfaces_per_path >= 1
  claim if succeeds {
    result.surfaces.size == count
      and every surface in result.surfaces { honors(surface, targets, measurements, non_detects) }
  }

  Field.with_non_detects(measurements, non_detects, targets, distribution, variogram, search)
    .draw(count, edit rng, surfaces_per_path)
}

pub fn nor_are_surfaces_from_supplied_numbers(
  measurements: [Measurement],
  non_detects: [NonDetect],
  targets: [Point],
  distribution: Distribution,
  variogram: Variogram,
  search: Search,
  supplied: [RandomNumbers],
  seeds: [u64],
) -> Ensemble {
  claim if succeeds {
    result.surfaces.size == supplied.size
      and every surface in result.surfaces { honors(surface, targets, measurements, non_detects) }
  }

  Field.with_non_detects(measurements, non_detects, targets, distribution, variogram, search)
    .draw_from(supplied, seeds)
}

pub fn a_measurement_above_a_limit_is_refused(
  measurements: [Measurement],
  non_detects: [NonDetect],
  targets: [Point],
  distribution: Distribution,
  variogram: Variogram,
  search: Search,
) -> Field {
  claim if succeeds {
    every a in measurements {
      every b in non_detects { a.at != b.at or a.value <= b.limit }
    }
  }

  Field.with_non_detects(measurements, non_detects, targets, distribution, variogram, search)
}

pub fn surfaces_with_a_cell_size_honor_every_reading(
  measurements: [Measurement],
  non_detects: [NonDetect],
  targets: [Point],
  distribution: Distribution,
  variogram: Variogram,
  search: Search,
  cell_size: F64,
  count: Size,
  edit rng: random.Rng,
  surfaces_per_path: Size,
) -> Ensemble {
  require surfaces_per_path >= 1
  claim if succeeds {
    result.surfaces.size == count
      and every surface in result.surfaces { honors(surface, targets, measurements, non_detects) }
  }

  Field.with_non_detects(measurements, non_detects, targets, distribution, variogram, search)
    .with_cell_size(cell_size)
    .draw(count, edit rng, surfaces_per_path)
}

pub fn so_do_those_from_supplied_numbers(
  measurements: [Measurement],
  non_detects: [NonDetect],
  targets: [Point],
  distribution: Distribution,
  variogram: Variogram,
  search: Search,
  cell_size: F64,
  supplied: [RandomNumbers],
  seeds: [u64],
) -> Ensemble {
  claim if succeeds {
    result.surfaces.size == supplied.size
      and every surface in result.surfaces { honors(surface, targets, measurements, non_detects) }
  }

  Field.with_non_detects(measurements, non_detects, targets, distribution, variogram, search)
    .with_cell_size(cell_size)
    .draw_from(supplied, seeds)
}

pub fn surfaces_with_a_limit_for_each_octant_honor_every_reading(
  measurements: [Measurement],
  non_detects: [NonDetect],
  targets: [Point],
  distribution: Distribution,
  variogram: Variogram,
  search: Search,
  max_per_octant: Int,
  count: Size,
  edit rng: random.Rng,
  surfaces_per_path: Size,
) -> Ensemble {
  require surfaces_per_path >= 1
  claim if succeeds {
    result.surfaces.size == count
      and every surface in result.surfaces { honors(surface, targets, measurements, non_detects) }
  }

  Field.with_non_detects(measurements, non_detects, targets, distribution, variogram, search)
    .with_max_per_octant(max_per_octant)
    .draw(count, edit rng, surfaces_per_path)
}

// The result says whether the cell size was accepted. This fails if the other inputs are refused.
pub fn a_cell_size_is_accepted_just_if_it_is_in_range_and_for_a_histogram(
  measurements: [Measurement],
  non_detects: [NonDetect],
  targets: [Point],
  distribution: Distribution,
  variogram: Variogram,
  search: Search,
  cell_size: F64,
) -> Bool {
  claim if succeeds {
    result == (distribution is :like_measurements(_, _) and 1e-50 <= cell_size <= 1e50)
  }

  field =
    Field.with_non_detects(measurements, non_detects, targets, distribution, variogram, search)
  _ = field.with_cell_size(cell_size) catch _ { return false }
  true
}
