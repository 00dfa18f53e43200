// Converts between values and scores, which are normal with mean 0 and variance 1.

import ./numbers
import ./refusal { Refusal }

// How the values are distributed over the whole field.
pub type Distribution =
  // A bell curve around this mean, with the variogram's variance.
  | normal(F64)
  // The measurements' own histogram, with tails out to these lowest and highest possible values.
  // The variogram then describes their normal scores, and is scaled to a variance of 1.
  | like_measurements(F64, F64)

internal spec fn Distribution.suits(self, measured_values: [F64]) -> Bool {
  match self {
    :normal(mean) => numbers.is_usable(mean)
    :like_measurements(low, high) => measured_values.size > 0
      and numbers.is_usable(low)
      and numbers.is_usable(high)
      and every value in measured_values { low <= value <= high }
  }
}

pub type Scale = bell(Bell) | histogram(Histogram)

pub fn Scale.new(distribution: Distribution, variance: F64, measured_values: [F64]) -> Scale
    fails Refusal {
  claim succeeds == distribution.suits(measured_values)

  match distribution {
    :normal(mean) => {
      if not numbers.is_usable(mean) { fail :bad_mean }
      :bell(Bell { mean, deviation: variance.sqrt() })
    }
    :like_measurements(low, high) => :histogram(Histogram.new(measured_values, low, high))
  }
}

pub fn Scale.score_of(self, measured_value: F64) -> F64 {
  match self {
    :bell(bell) => (measured_value - bell.mean) / bell.deviation
    :histogram(histogram) => normal_quantile(histogram.share_below(measured_value))
  }
}

pub fn Scale.value_of(self, score: F64) -> F64 {
  match self {
    :bell(bell) => bell.mean + bell.deviation * score
    :histogram(histogram) => histogram.quantile(normal_share_below(score))
  }
}

pub type Bell { mean: F64, deviation: F64 }

// `steps` is the lowest possible value, the measured values in order, and the highest possible one.
pub type Histogram { steps: List<F64> } where steps.size >= 3

fn Histogram.new(values: [F64], low: F64, high: F64) -> Histogram fails Refusal {
  if values.is_empty() { fail :no_measurements }
  holds_every_value = values.all(value => low <= value <= high)
  if not (holds_every_value and numbers.is_usable(low) and numbers.is_usable(high)) {
    fail :bad_bounds
  }

  Histogram { steps: [low] + values.sorted() + [high] }
}

// Equal values count as half below, so that ties share a score whatever order they were given in.
fn Histogram.share_below(self, measured_value: F64) -> F64 {
  values = @steps[1..@steps.size - 1]
  below = values.partition_point(value => value < measured_value)
  up_to = values.partition_point(value => value <= measured_value)
  F64(below + up_to) / F64(2 * values.size)
}

// Each measured value stands in the middle of an equal share, so each tail gets half a share.
fn Histogram.quantile(self, share: F64) -> F64 {
  count = @steps.size - 2
  rank = share * F64(count)
  step = rank.round().to_int(0, count) else panic("a share is from 0 to 1")
  start = max(F64(step) - 0.5, 0.0)
  end = min(F64(step) + 0.5, F64(count))
  (low, high) = (@steps[step], @steps[step + 1])

  // Rounding could otherwise carry the value just past the highest possible one.
  min(low + (high - low) * (rank - start) / (end - start), high)
}

fn normal_share_below(score: F64) -> F64 { 0.5 * (-score / 2.0.sqrt()).erfc() }

// This bisects, since it's only called once for each measurement.
fn normal_quantile(share: F64) -> F64 {
  var low = -10.0, high = 10.0
  for _ in 0..56 {
    middle = (low + high) / 2.0
    if normal_share_below(middle) < share { low = middle } else { high = middle }
  }

  high
}
