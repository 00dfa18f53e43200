// Surveys made of the largest and smallest numbers that the package accepts.

import random
import randomfield {
  Distribution, Ellipsoid, Field, Measurement, NonDetect, Point, Search, Shape, Structure,
  Variogram,
}

const lengths = [1e-50, 1e-9, 1.0, 3.0, 1e50]
const variances = [5e-324, 1e-9, 1.0, 1e50]
const numbers = [0.0, -0.0, 5e-324, 1e-9, 1.0, 1.0000000000000002, 37.0, 1e50, -1e50]

fn pick(choices: [F64], edit rng: random.Rng) -> F64 { choices[rng.below(choices.size)] }

fn odd_ellipsoid(edit rng: random.Rng) -> Ellipsoid {
  Ellipsoid {
    major: pick(lengths, edit rng),
    minor: pick(lengths, edit rng),
    vertical: pick(lengths, edit rng),
    azimuth: pick(numbers, edit rng),
    dip: pick(numbers, edit rng),
    roll: pick(numbers, edit rng),
  }
}

fn is_sound_at_the_limits(seed: u32, shape: Shape, is_normal: Bool) -> Bool {
  var rng = random.new(seed)
  targets = List.filled_by(25, _ => Point {
    x: pick(numbers, edit rng),
    y: pick(numbers, edit rng),
    z: pick(numbers, edit rng),
  })

  value = pick(numbers, edit rng)
  readings = targets[..3].map(at => Measurement { at, value })
  distribution: Distribution = if is_normal {
    :normal(pick(numbers, edit rng))
  } else {
    :like_measurements(-1e50, 1e50)
  }

  structure = Structure { shape, sill: pick(variances, edit rng), range: odd_ellipsoid(edit rng) }
  search = Search { within: odd_ellipsoid(edit rng), max_neighbors: Int.max_value() }

  field = Field.new(readings, targets, distribution, Variogram { structures: [structure] }, search)
  surface = field.draw(1, edit rng).surfaces[0]
  surface[..3] == [value; 3] and surface.all(drawn => drawn.is_finite())
}

test "numbers at the limits give finite surfaces through the measurements" (
  seed: u32,
  is_normal: Bool,
) {
  expect is_sound_at_the_limits(seed, :exponential, is_normal)
  expect is_sound_at_the_limits(seed, :spherical, is_normal)

  // Only this shape can run away, as it does in the next test.
  is_sound = is_sound_at_the_limits(seed, :gaussian, is_normal) catch :unstable { return }
  expect is_sound
}

// This search lies across the model's range, so sites that should be alike are drawn far apart. A
// later one extrapolates them, to three times the measurements' distance from the mean.
test "a gaussian surface can run away if the search misses its most similar sites" {
  expect is_sound_at_the_limits(922515340, :gaussian, true) fails :unstable
}

fn keeps_to_odd_limits(seed: u32, shape: Shape, is_normal: Bool, is_measured: Bool) -> Bool {
  var rng = random.new(seed)
  targets =
    List.filled_by(16, _ => Point { x: pick(numbers, edit rng), y: pick(numbers, edit rng) })
  reading = Measurement { at: Point { x: 2.0 }, value: pick(numbers, edit rng) }

  // The last of the numbers is the histogram's lower bound, which a limit can't equal.
  limits = if is_normal { numbers[..] } else { numbers[..numbers.size - 1] }
  non_detects = targets[..8].map(at => NonDetect { at, limit: pick(limits, edit rng) })
  distribution: Distribution = if is_normal {
    :normal(pick(numbers, edit rng))
  } else {
    :like_measurements(-1e50, 1e50)
  }

  structure = Structure { shape, sill: pick(variances, edit rng), range: odd_ellipsoid(edit rng) }
  search = Search { within: odd_ellipsoid(edit rng), max_neighbors: Int.max_value() }
  field = Field.with_non_detects(
    if is_measured { [reading] } else { [] },
    non_detects,
    targets,
    distribution,
    Variogram { structures: [structure] },
    search,
  )
  surface = field.draw(1, edit rng).surfaces[0]
  surface.all(drawn => drawn.is_finite())
    and not List.filled_by(8, i => surface[i] <= non_detects[i].limit).has(false)
}

test "non-detects at the limits give finite surfaces that keep to them" (seed: u32) {
  shape = each(Shape.all)
  (is_normal, is_measured) = each((true, false), (true, true), (false, true))

  // Limits alone never make a rough shape run away, but they can with a measurement, as below.
  may_run_away = shape == :gaussian or is_measured
  expect (keeps_to_odd_limits(seed, shape, is_normal, is_measured) catch :unstable { may_run_away })
}

// A limit is 31,000 deviations below a measurement that should be the same. Another non-detect is
// as alike, but has only that limit in reach, so it's dragged five times as far down to explain the
// gap.
test "a hidden value can run away if the search misses its most similar measurement" {
  expect keeps_to_odd_limits(3070007360, :spherical, true, true) fails :unstable
}
