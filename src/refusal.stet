// The reasons why the package refuses a call.

import ./numbers { max_magnitude, min_length }

// Each number is a position in one of the caller's lists, counted from 0.
pub type Refusal =
  | conflicting_measurements(Size, Size)
  | bad_measurement(Size)
  | bad_target(Size)
  | bad_grid_size
  | bad_grid_placement
  | bad_nugget
  | bad_structure(Size)
  | no_variance
  | bad_search
  | bad_mean
  | no_measurements
  | bad_bounds
  | bad_random_numbers(Size)
  | bad_threshold
  | unstable

pub Refusal is Shown {
  fn text(self) -> LogLine {
    usable: LogLine = "from -{max_magnitude} to {max_magnitude}"
    length: LogLine = "from {min_length} to {max_magnitude}"
    ellipsoid: LogLine = "radii {length}, and angles {usable}"
    seed: LogLine = "and come with a seed if there are non-detects"
    match self {
      :conflicting_measurements(first, second) =>
        "measurements {first} and {second} give different values for one location"
      :bad_measurement(index) => "measurement {index} needs coordinates and a value {usable}"
      :bad_target(index) => "target {index} needs coordinates {usable}"
      :bad_grid_size => "a grid needs at least one node each way, and no more than a list can hold"
      :bad_grid_placement => "a grid needs an origin {usable}, and steps with lengths {length}"
      :bad_nugget => "the nugget has to be from 0 to {max_magnitude}"
      :bad_structure(index) =>
        "structure {index} needs a sill from 0 to {max_magnitude}, {ellipsoid}"
      :no_variance => "the variogram needs a nugget or a sill above 0"
      :bad_search => "the search needs a max_neighbors of 1 or more, {ellipsoid}"
      :bad_mean => "the mean has to be {usable}"
      :no_measurements => "a distribution like the measurements needs at least one of them"
      :bad_bounds => "the bounds have to hold every measured value, and be {usable}"
      :bad_random_numbers(index) =>
        "random numbers {index} have to visit each target once, give it a number {usable}, {seed}"
      :bad_threshold => "the threshold is NaN"
      :unstable =>
        "a surface ran far out of range: add a nugget, and visit targets in a random order"
    }
  }
}

// These aren't cases of Refusal, so that a caller with no non-detects needn't match them.
pub type NonDetectRefusal =
  | bad_non_detect(Size)
  | measurement_above_limit(Size, Size)  // The measurement's position, and then the non-detect's.
  | limit_out_of_bounds(Size)

pub NonDetectRefusal is Shown {
  fn text(self) -> LogLine {
    match self {
      :bad_non_detect(index) =>
        "non-detect {index} needs coordinates and a limit from -{max_magnitude} to {max_magnitude}"
      :measurement_above_limit(measurement, non_detect) =>
        "measurement {measurement} is above the limit of non-detect {non_detect}, at one location"
      :limit_out_of_bounds(index) =>
        "non-detect {index} needs a limit that's above the lower bound, and at most the upper"
    }
  }
}

// These aren't cases of Refusal either, so that a caller with no cell size needn't match them.
pub type CellSizeRefusal = bad_cell_size | cell_size_without_histogram

pub CellSizeRefusal is Shown {
  fn text(self) -> LogLine {
    match self {
      :bad_cell_size => "the cell size has to be from {min_length} to {max_magnitude}"
      :cell_size_without_histogram => "the normal distribution takes no cell size"
    }
  }
}

// Nor is this, so that a caller with no limit for an octant needn't match it.
pub type OctantRefusal = | bad_max_per_octant

pub OctantRefusal is Shown {
  fn text(self) -> LogLine {
    "the limit on neighbors from each octant has to be 1 or more"
  }
}
