// Merges the readings and the targets into sites, one for each distinct location. A reading is a
// measurement or a non-detect.

import ./geometry { Point }
import ./numbers
import ./refusal { NonDetectRefusal, Refusal }

pub data Measurement { at: Point, value: F64 }

internal fn Measurement.is_usable(self) -> Bool { @at.is_usable() and numbers.is_usable(@value) }

// Says that the value at a location is at most `limit`.
pub data NonDetect { at: Point, limit: F64 }

internal fn NonDetect.is_usable(self) -> Bool { @at.is_usable() and numbers.is_usable(@limit) }

// A site is a position in `points`. The measured sites come first, and then one for each limit.
pub type Sites {
  pub readonly points: List<Point>,
  pub readonly measured_values: List<F64>,
  pub readonly limits: List<F64>,
  pub readonly of_target: List<Size>,
}
  claim @measured_values.size + @limits.size <= @points.size
  claim every limit in @limits { numbers.is_usable(limit) }
  claim every site in @of_target { site < @points.size }
  claim every site in @measured_values.size + @limits.size..@points.size { @of_target.has(site) }

// Returns how many sites have a measurement or a limit.
pub fn Sites.reading_count(self) -> Size { @measured_values.size + @limits.size }

pub fn Sites.limit_at(self, site: Size) -> F64? { @limits.get(site - @measured_values.size) }

pub spec fn are_consistent(measurements: [Measurement]) -> Bool {
  every a in measurements {
    every b in measurements {
      if a.at == b.at { a.value == b.value }
    }
  }
}

pub spec fn are_within_limits(measurements: [Measurement], non_detects: [NonDetect]) -> Bool {
  every measurement in measurements {
    every non_detect in non_detects {
      if measurement.at == non_detect.at { measurement.value <= non_detect.limit }
    }
  }
}

// True if the target with this index is at a site that was measured, and had this value.
pub spec fn Sites.is_measured_as(self, index: Int, value: F64) -> Bool {
  0 <= index < @of_target.size
    and @of_target[index] < @measured_values.size
    and @measured_values[@of_target[index]] == value
}

// True if the site has a measurement or a limit, which is at most this.
spec fn has_reading_at_most(site: Int, most: F64, values: [F64], limits: [F64]) -> Bool {
  (0 <= site < values.size and values[site] <= most)
    or (0 <= site - values.size < limits.size and limits[site - values.size] <= most)
}

// True if the surface has a value for each target, the measured value wherever there is one, no
// more than any limit, and just one value at each site.
pub spec fn Sites.are_honored_by(self, surface: [F64]) -> Bool {
  surface.size == @of_target.size
    and every target, site in @of_target {
      if site < @measured_values.size { identical(surface[target], @measured_values[site]) }
    }
    and every target, site in @of_target {
      if @limit_at(site) is some(limit) { surface[target] <= limit }
    }
    and every i, a in @of_target {
      every j, b in @of_target { a != b or identical(surface[i], surface[j]) }
    }
}

// True if the site has the location and the value of one of these measurements.
pub spec fn Sites.comes_from(self, site: Int, measurements: [Measurement]) -> Bool {
  0 <= site < @measured_values.size and any each in measurements {
    identical(each.at, @points[site]) and identical(each.value, @measured_values[site])
  }
}

// True if the limit at this position, and its site's location, are those of one of the non-detects.
pub spec fn Sites.limit_comes_from(self, position: Int, non_detects: [NonDetect]) -> Bool {
  0 <= position < @limits.size and any each in non_detects {
    identical(each.at, @points[@measured_values.size + position])
      and identical(each.limit, @limits[position])
  }
}

pub fn Sites.new(
  measurements: [Measurement],
  targets: [Point],
  non_detects: [NonDetect] = [],
) -> Sites fails Refusal | NonDetectRefusal {
  claim succeeds
    == (measurements.all(each => each.is_usable())
      and targets.all(each => each.is_usable())
      and non_detects.all(each => each.is_usable())
      and are_consistent(measurements)
      and are_within_limits(measurements, non_detects))
  claim if succeeds { result.of_target.size == targets.size }
  claim if succeeds {
    every index, target in targets { result.points[result.of_target[index]] == target }
  }

  claim if succeeds {
    every i, a in targets {
      every j, b in targets { (a == b) == (result.of_target[i] == result.of_target[j]) }
    }
  }

  claim if succeeds {
    every index, target in targets {
      every each in measurements {
        if each.at == target { result.is_measured_as(index, each.value) }
      }
    }
  }

  claim if succeeds {
    every site in 0..result.measured_values.size { result.comes_from(site, measurements) }
  }

  claim if succeeds {
    every each in measurements {
      any value in result.measured_values { value == each.value }
    }
  }

  claim if succeeds {
    every index, target in targets {
      every each in non_detects {
        if each.at == target {
          has_reading_at_most(
            result.of_target[index],
            each.limit,
            result.measured_values,
            result.limits,
          )
        }
      }
    }
  }

  claim if succeeds {
    every position in 0..result.limits.size { result.limit_comes_from(position, non_detects) }
  }

  if measurements.find_where(each => not each.is_usable()) is some(index) {
    fail Refusal.bad_measurement(index)
  }

  if non_detects.find_where(each => not each.is_usable()) is some(index) {
    fail NonDetectRefusal.bad_non_detect(index)
  }

  if targets.find_where(each => not each.is_usable()) is some(index) {
    fail Refusal.bad_target(index)
  }

  var numbering = Numbering {}
  measured_values = number_measurements(measurements, edit numbering)
  check_limits(non_detects, measurements, measured_values, numbering)
  limits = number_non_detects(non_detects, edit numbering)
  of_target = number_targets(targets, edit numbering)
  Sites { points: numbering.points, measured_values, limits, of_target }
}

// Returns the value of each measured site. A measurement that repeats another adds nothing.
fn number_measurements(measurements: [Measurement], edit numbering: Numbering) -> List<F64>
    fails Refusal {
  proved require numbering.points.is_empty() and measurements.all(each => each.is_usable())
  claim succeeds == are_consistent(measurements)
  claim if succeeds { result.size == numbering.points.size }
  claim if succeeds {
    every each in measurements { numbering.records(each, result) }
  }

  claim if succeeds {
    every site, value in result {
      any each in measurements {
        identical(each.at, numbering.points[site]) and identical(each.value, value)
      }
    }
  }

  var values = List<F64>(), sources = List<Size>()
  for index, measurement in measurements {
    invariant values.size == numbering.points.size and sources.size == values.size
    invariant every each in measurements[..index] { numbering.records(each, values) }
    invariant every site, source in sources {
      source < index
        and identical(measurements[source].at, numbering.points[site])
        and identical(measurements[source].value, values[site])
    }

    site = numbering.site_at(measurement.at)
    if site == values.size {
      values.push(measurement.value)
      sources.push(index)
    } else if values[site] != measurement.value {
      fail :conflicting_measurements(sources[site], index)
    }
  }

  values
}

// Fails if a measurement is above a limit at its location. Only measured sites are numbered so far.
fn check_limits(
  non_detects: [NonDetect],
  measurements: [Measurement],
  values: [F64],
  numbering: Numbering,
) fails NonDetectRefusal {
  claim succeeds == every each in non_detects {
    if numbering.sites.get(key_of(each.at)) is some(site) {
      site < values.size and not (values[site] > each.limit)
    }
  }

  for index, non_detect in non_detects {
    if numbering.sites.get(key_of(non_detect.at)) is some(site)
        and values[site] > non_detect.limit {
      source = measurements.find_where(each => each.at == non_detect.at)
        else panic("the site was measured")
      fail :measurement_above_limit(source, index)
    }
  }
}

// Returns the limit of each new site. A non-detect adds nothing where there's a measurement or a
// lower limit.
fn number_non_detects(non_detects: [NonDetect], edit numbering: Numbering) -> List<F64> {
  proved require non_detects.all(each => each.is_usable())

  spec start = (old numbering).points.size
  claim numbering.extends(old numbering) and numbering.points.size == start + result.size
  claim every each in non_detects {
    (old numbering).sites.has(key_of(each.at))
      or (numbering.sites.get(key_of(each.at)) is some(site)
        and start <= site
        and result[site - start] <= each.limit)
  }

  claim every position, limit in result {
    any each in non_detects {
      identical(each.at, numbering.points[start + position]) and identical(each.limit, limit)
    }
  }

  lowest = lowest_limits(non_detects)
  var limits = List<F64>()
  for done, non_detect in non_detects {
    invariant numbering.extends(old numbering) and numbering.points.size == start + limits.size
    invariant every key, site in numbering.sites {
      (old numbering).sites.has(key) or (start <= site and lowest.get(key) == limits[site - start])
    }

    invariant every each in non_detects[..done] {
      if lowest.get(key_of(each.at)) == each.limit { numbering.sites.has(key_of(each.at)) }
    }

    invariant every position, limit in limits {
      any each in non_detects {
        identical(each.at, numbering.points[start + position]) and identical(each.limit, limit)
      }
    }

    key = key_of(non_detect.at)
    if lowest.get(key) == non_detect.limit and not numbering.sites.has(key) {
      _ = numbering.site_at(non_detect.at)
      limits.push(non_detect.limit)
    }
  }

  limits
}

fn lowest_limits(non_detects: [NonDetect]) -> Map<PointKey, F64> {
  proved require non_detects.all(each => each.is_usable())
  claim are_lowest(result, non_detects)

  var lowest = Map<PointKey, F64>()
  for done, non_detect in non_detects {
    invariant are_lowest(lowest, non_detects[..done])

    key = key_of(non_detect.at)
    if lowest.get(key) is some(limit) and limit <= non_detect.limit { continue }
    lowest[key] = non_detect.limit
  }

  lowest
}

spec fn are_lowest(lowest: Map<PointKey, F64>, non_detects: [NonDetect]) -> Bool {
  every each in non_detects {
    lowest.get(key_of(each.at)) is some(limit) and limit <= each.limit
  }
    and every key, limit in lowest {
      any each in non_detects { key_of(each.at) == key and each.limit == limit }
    }
}

// Returns the site of each target.
fn number_targets(targets: [Point], edit numbering: Numbering) -> List<Size> {
  claim result.size == targets.size and numbering.extends(old numbering)
  claim every index, target in targets { numbering.sites.get(key_of(target)) == result[index] }
  claim every site in (old numbering).points.size..numbering.points.size { result.has(site) }

  var sites = List<Size>()
  for index, target in targets {
    invariant sites.size == index and numbering.extends(old numbering)

    sites.push(numbering.site_at(target))
  }

  sites
}

// Numbers locations in the order in which they're first seen.
type Numbering { points: List<Point> = [], sites: Map<PointKey, Size> = Map() }
  claim every key, site in @sites { site < @points.size and key_of(@points[site]) == key }

spec fn Numbering.extends(self, earlier: Numbering) -> Bool {
  earlier.points.size <= @points.size
    and identical(@points[..earlier.points.size], earlier.points)
    and every key, site in earlier.sites { @sites.get(key) == site }
}

spec fn Numbering.records(self, measurement: Measurement, values: [F64]) -> Bool {
  @sites.get(key_of(measurement.at)) is some(site)
    and site < values.size
    and values[site] == measurement.value
}

fn Numbering.site_at(edit self, point: Point) -> Size {
  key = key_of(point)
  if @sites.get(key) is some(site) { return site }

  @sites[key] = @points.size
  @points.push(point)
  @points.size - 1
}

type PointKey = (u64, u64, u64)

fn key_of(point: Point) -> PointKey { (bits_of(point.x), bits_of(point.y), bits_of(point.z)) }

// 0.0 and -0.0 are the same coordinate, though their bits differ.
fn bits_of(coordinate: F64) -> u64 {
  if coordinate == 0.0 { 0 } else { coordinate.bits() }
}
