// Merges the measurements and the targets into sites, one for each distinct location.

import ./geometry { Point }
import ./numbers
import ./refusal { Refusal }

pub data Measurement { at: Point, value: F64 }

internal fn Measurement.is_usable(self) -> Bool { @at.is_usable() and numbers.is_usable(@value) }

// A site is a position in `points`. The measured sites come first.
pub type Sites {
  pub readonly points: List<Point>,
  pub readonly measured_values: List<F64>,
  pub readonly of_target: List<Size>,
}
  claim @measured_values.size <= @points.size
  claim every site in @of_target { site < @points.size }
  claim every site in @measured_values.size..@points.size { @of_target.has(site) }

pub spec fn are_consistent(measurements: [Measurement]) -> Bool {
  every a in measurements {
    every b in measurements {
      if a.at == b.at { a.value == b.value }
    }
  }
}

// True if the target with this index is at a site that was measured, and had this value.
pub spec fn Sites.is_measured_as(self, index: Int, value: F64) -> Bool {
  0 <= index < @of_target.size
    and @of_target[index] < @measured_values.size
    and @measured_values[@of_target[index]] == value
}

// True if the surface has a value for each target, the measured value wherever there is one, and
// just one value at each site.
pub spec fn Sites.are_honored_by(self, surface: [F64]) -> Bool {
  surface.size == @of_target.size
    and every target, site in @of_target {
      if site < @measured_values.size { identical(surface[target], @measured_values[site]) }
    }
    and every i, a in @of_target {
      every j, b in @of_target { a != b or identical(surface[i], surface[j]) }
    }
}

// True if the site has the location and the value of one of these measurements.
pub spec fn Sites.comes_from(self, site: Int, measurements: [Measurement]) -> Bool {
  0 <= site < @measured_values.size and any each in measurements {
    identical(each.at, @points[site]) and identical(each.value, @measured_values[site])
  }
}

pub fn Sites.new(measurements: [Measurement], targets: [Point]) -> Sites fails Refusal {
  claim succeeds
    == (measurements.all(each => each.is_usable())
      and targets.all(each => each.is_usable())
      and are_consistent(measurements))
  claim if succeeds { result.of_target.size == targets.size }
  claim if succeeds {
    every index, target in targets { result.points[result.of_target[index]] == target }
  }

  claim if succeeds {
    every i, a in targets {
      every j, b in targets { (a == b) == (result.of_target[i] == result.of_target[j]) }
    }
  }

  claim if succeeds {
    every index, target in targets {
      every each in measurements {
        if each.at == target { result.is_measured_as(index, each.value) }
      }
    }
  }

  claim if succeeds {
    every site in 0..result.measured_values.size { result.comes_from(site, measurements) }
  }

  claim if succeeds {
    every each in measurements {
      any value in result.measured_values { value == each.value }
    }
  }

  if measurements.find_where(each => not each.is_usable()) is some(index) {
    fail :bad_measurement(index)
  }

  if targets.find_where(each => not each.is_usable()) is some(index) { fail :bad_target(index) }

  var numbering = Numbering {}
  measured_values = number_measurements(measurements, edit numbering)
  of_target = number_targets(targets, edit numbering)
  Sites { points: numbering.points, measured_values, of_target }
}

// Returns the value of each measured site. A measurement that repeats another adds nothing.
fn number_measurements(measurements: [Measurement], edit numbering: Numbering) -> List<F64>
    fails Refusal {
  proved require numbering.points.is_empty() and measurements.all(each => each.is_usable())
  claim succeeds == are_consistent(measurements)
  claim if succeeds { result.size == numbering.points.size }
  claim if succeeds {
    every each in measurements { numbering.records(each, result) }
  }

  claim if succeeds {
    every site, value in result {
      any each in measurements {
        identical(each.at, numbering.points[site]) and identical(each.value, value)
      }
    }
  }

  var values = List<F64>(), sources = List<Size>()
  for index, measurement in measurements {
    invariant values.size == numbering.points.size and sources.size == values.size
    invariant every each in measurements[..index] { numbering.records(each, values) }
    invariant every site, source in sources {
      source < index
        and identical(measurements[source].at, numbering.points[site])
        and identical(measurements[source].value, values[site])
    }

    site = numbering.site_at(measurement.at)
    if site == values.size {
      values.push(measurement.value)
      sources.push(index)
    } else if values[site] != measurement.value {
      fail :conflicting_measurements(sources[site], index)
    }
  }

  values
}

// Returns the site of each target.
fn number_targets(targets: [Point], edit numbering: Numbering) -> List<Size> {
  claim result.size == targets.size and numbering.extends(old numbering)
  claim every index, target in targets { numbering.sites.get(key_of(target)) == result[index] }
  claim every site in (old numbering).points.size..numbering.points.size { result.has(site) }

  var sites = List<Size>()
  for index, target in targets {
    invariant sites.size == index and numbering.extends(old numbering)

    sites.push(numbering.site_at(target))
  }

  sites
}

// Numbers locations in the order in which they're first seen.
type Numbering { points: List<Point> = [], sites: Map<PointKey, Size> = Map() }
  claim every key, site in @sites { site < @points.size and key_of(@points[site]) == key }

spec fn Numbering.extends(self, earlier: Numbering) -> Bool {
  earlier.points.size <= @points.size
    and identical(@points[..earlier.points.size], earlier.points)
    and every key, site in earlier.sites { @sites.get(key) == site }
}

spec fn Numbering.records(self, measurement: Measurement, values: [F64]) -> Bool {
  @sites.get(key_of(measurement.at)) is some(site)
    and site < values.size
    and values[site] == measurement.value
}

fn Numbering.site_at(edit self, point: Point) -> Size {
  key = key_of(point)
  if @sites.get(key) is some(site) { return site }

  @sites[key] = @points.size
  @points.push(point)
  @points.size - 1
}

type PointKey = (u64, u64, u64)

fn key_of(point: Point) -> PointKey { (bits_of(point.x), bits_of(point.y), bits_of(point.z)) }

// 0.0 and -0.0 are the same coordinate, though their bits differ.
fn bits_of(coordinate: F64) -> u64 {
  if coordinate == 0.0 { 0 } else { coordinate.bits() }
}
