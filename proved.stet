// Claims that span several calls, stated in terms of what the caller passes in. `field_from` covers
// every way to build a field, and then each of the two kinds of draw has one claim.

import random
import ./randomfield {
  Distribution, Ensemble, Field, Measurement, NonDetect, Point, RandomNumbers, Search, Variogram,
}
import ./src/field { sites_of }
import ./src/sites { Sites }

// `Field.new` takes no list of non-detects, and `Field.with_non_detects` takes any.
pub data Inputs {
  measurements: List<Measurement>,
  non_detects: List<NonDetect>?,
  targets: List<Point>,
  distribution: Distribution,
  variogram: Variogram,
  search: Search,
}

// If Field gains an option, add it here, and the claims below will cover it.
pub type FieldOption = cell_size(F64) | max_per_octant(Int)

// There may be any number of options, in any order.
fn field_from(inputs: Inputs, options: [FieldOption]) -> Field {
  claim if succeeds { are_sites_for(sites_of(result), inputs) }

  var field = plain_field_from(inputs)
  for option in options {
    field = match option {
      :cell_size(size) => field.with_cell_size(size)
      :max_per_octant(most) => field.with_max_per_octant(most)
    }
  }

  field
}

fn plain_field_from(inputs: Inputs) -> Field {
  claim if succeeds { are_sites_for(sites_of(result), inputs) }

  Inputs { measurements, targets, distribution, variogram, search, .. } = inputs
  if inputs.non_detects is some(non_detects) {
    Field.with_non_detects(measurements, non_detects, targets, distribution, variogram, search)
  } else {
    Field.new(measurements, targets, distribution, variogram, search)
  }
}

// True if a surface that honors these sites has to honor the caller's own readings.
spec fn are_sites_for(sites: Sites, inputs: Inputs) -> Bool {
  sites.of_target.size == inputs.targets.size and every surface: List<F64> {
    if sites.are_honored_by(surface) { honors_every_reading(surface, inputs) }
  }
}

spec fn honors_every_reading(surface: [F64], inputs: Inputs) -> Bool {
  passes_through(surface, inputs.targets, inputs.measurements)
    and has_one_value_per_location(surface, inputs.targets)
    and if inputs.non_detects is some(non_detects) {
      exceeds_no_detection_limit(surface, inputs.targets, non_detects)
    }
}

spec fn passes_through(surface: [F64], targets: [Point], measurements: [Measurement]) -> Bool {
  surface.size == targets.size and every index, target in targets {
    every measurement in measurements {
      if measurement.at == target { surface[index] == measurement.value }
    }
  }
}

spec fn has_one_value_per_location(surface: [F64], targets: [Point]) -> Bool {
  surface.size == targets.size and every i, a in targets {
    every j, b in targets { a != b or identical(surface[i], surface[j]) }
  }
}

spec fn exceeds_no_detection_limit(
  surface: [F64],
  targets: [Point],
  non_detects: [NonDetect],
) -> Bool {
  surface.size == targets.size and every index, target in targets {
    every non_detect in non_detects {
      if non_detect.at == target { surface[index] <= non_detect.limit }
    }
  }
}

pub fn surfaces_from_a_generator_honor_every_reading(
  inputs: Inputs,
  options: [FieldOption],
  count: Size,
  edit rng: random.Rng,
  surfaces_per_path: Size,
) -> Ensemble {
  require surfaces_per_path >= 1
  claim if succeeds {
    result.surfaces.size == count
      and result.target_count == inputs.targets.size
      and every surface in result.surfaces { honors_every_reading(surface, inputs) }
  }

  field_from(inputs, options).draw(count, edit rng, surfaces_per_path)
}

pub fn surfaces_from_supplied_numbers_honor_every_reading(
  inputs: Inputs,
  options: [FieldOption],
  supplied: [RandomNumbers],
  seeds: [u64],
) -> Ensemble {
  claim if succeeds {
    result.surfaces.size == supplied.size
      and result.target_count == inputs.targets.size
      and every surface in result.surfaces { honors_every_reading(surface, inputs) }
  }

  field_from(inputs, options).draw_from(supplied, seeds)
}

pub fn conflicting_measurements_are_refused(inputs: Inputs) -> Field {
  claim if succeeds {
    every a in inputs.measurements {
      every b in inputs.measurements { a.at != b.at or a.value == b.value }
    }
  }

  plain_field_from(inputs)
}

pub fn a_measurement_above_a_limit_is_refused(inputs: Inputs) -> Field {
  claim if succeeds and inputs.non_detects is some(non_detects) {
    every a in inputs.measurements {
      every b in non_detects { a.at != b.at or a.value <= b.limit }
    }
  }

  plain_field_from(inputs)
}

// The result says whether the cell size was accepted. This fails if the other inputs are refused.
pub fn a_cell_size_is_accepted_just_if_it_is_in_range_and_for_a_histogram(
  inputs: Inputs,
  cell_size: F64,
) -> Bool {
  claim if succeeds {
    result == (inputs.distribution is :like_measurements(_, _) and 1e-50 <= cell_size <= 1e50)
  }

  field = plain_field_from(inputs)
  _ = field.with_cell_size(cell_size) catch _ { return false }
  true
}
