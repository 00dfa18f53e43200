// Converts between values and scores, which are normal with mean 0 and variance 1.

import ./numbers
import ./refusal { Refusal }

// How the values are distributed over the whole field.
pub type Distribution =
  // A bell curve around this mean, with the variogram's variance.
  | normal(F64)
  // The readings' own histogram, with tails out to these lowest and highest possible values.
  // The variogram then describes their normal scores, and is scaled to a variance of 1.
  | like_measurements(F64, F64)

internal spec fn Distribution.suits(self, measured_values: [F64]) -> Bool {
  match self {
    :normal(mean) => numbers.is_usable(mean)
    :like_measurements(low, high) => measured_values.size > 0
      and numbers.is_usable(low)
      and numbers.is_usable(high)
      and every value in measured_values { low <= value <= high }
  }
}

// A histogram has no values below a limit at its lower bound, and its lines never reach one that's
// over its upper bound.
internal fn Distribution.allows_limit(self, limit: F64) -> Bool {
  match self {
    :normal(_) => true
    :like_measurements(low, high) => low < limit <= high
  }
}

pub type Scale = bell(Bell) | histogram(Histogram)

pub fn Scale.new(
  distribution: Distribution,
  variance: F64,
  measured_values: [F64],
  limits: [F64] = [],
) -> Scale fails Refusal {
  claim succeeds == distribution.suits(measured_values)

  match distribution {
    :normal(mean) => {
      if not numbers.is_usable(mean) { fail :bad_mean }
      :bell(Bell { mean, deviation: variance.sqrt() })
    }
    :like_measurements(low, high) => :histogram(Histogram.new(measured_values, limits, low, high))
  }
}

pub fn Scale.score_of(self, measured_value: F64) -> F64 {
  match self {
    :bell(bell) => (measured_value - bell.mean) / bell.deviation
    :histogram(histogram) => normal_quantile(histogram.share_below(measured_value))
  }
}

pub fn Scale.score_of_limit(self, limit: F64) -> F64 {
  match self {
    :bell(_) => @score_of(limit)
    :histogram(histogram) => normal_quantile(histogram.share_reaching(limit))
  }
}

pub fn Scale.value_of(self, score: F64) -> F64 {
  match self {
    :bell(bell) => bell.mean + bell.deviation * score
    :histogram(histogram) => histogram.quantile(normal_share_below(score))
  }
}

pub type Bell { mean: F64, deviation: F64 }

// Straight lines that join each of `steps` to the next. Those are the lowest possible value, any
// limit whose non-detects kept their shares, the measured values in order, and the highest possible
// value. `ranks` says where each stands, in units of the average location's share.
pub type Histogram {
  steps: List<F64>,
  ranks: List<F64>,
  first_measured: Size,
  step_near: List<Size>,  // For each whole rank, the line that's half a rank before it.
} where steps.size >= 3 and ranks.size == steps.size

fn Histogram.new(values: [F64], limits: [F64], low: F64, high: F64) -> Histogram fails Refusal {
  if values.is_empty() { fail :no_measurements }
  holds_every_value = values.all(value => low <= value <= high)
  if not (holds_every_value and numbers.is_usable(low) and numbers.is_usable(high)) {
    fail :bad_bounds
  }

  Histogram.with_shares(values, limits, List.filled(values.size + limits.size, 1.0), low, high)
}

// Returns a histogram with the same bounds, whose readings start with these shares.
pub fn Histogram.reweighted(self, values: [F64], limits: [F64], starting: [F64]) -> Histogram {
  Histogram.with_shares(values, limits, starting, @steps[0], @steps[@steps.size - 1])
}

// `starting` has the share that each value starts with, and then each limit. They average 1.
fn Histogram.with_shares(
  values: [F64],
  limits: [F64],
  starting: [F64],
  low: F64,
  high: F64,
) -> Histogram {
  rising_values = rising(values, starting[..values.size])
  rising_limits = rising(limits, starting[values.size..])
  (kept, shares) = hand_down(rising_values, rising_limits)
  var steps: List<F64> = [low], ranks: List<F64> = [0.0], total = kept
  if kept > 0.0 {
    steps.push(rising_limits[0].value)
    ranks.push(kept)
  }

  // Each measured value stands in the middle of its share.
  first_measured = steps.size
  for share in shares {
    ranks.push(total + share / 2.0)
    total += share
  }

  ranks.push(total)
  step_near = List<Size>.filled_by(values.size + limits.size + 1, rank => {
    ranks[1..].partition_point(end => end <= F64(rank) - 0.5)
  })

  for reading in rising_values { steps.push(reading.value) }
  Histogram { steps: steps + [high], ranks, first_measured, step_near }
}

// A measured value or a limit, and the share that it starts with.
data Reading { value: F64, share: F64 }

// Ties are sorted by share, so that not even a sum's rounding depends on how they were listed.
fn rising(values: [F64], shares: [F64]) -> List<Reading> {
  var readings = List.filled_by(values.size, i => Reading { value: values[i], share: shares[i] })
  readings.sort_by(reading => (reading.value, reading.share))
  readings
}

// Kaplan and Meier's rule. From the highest limit down, each non-detect hands its share to the
// readings below it, in proportion to what they hold. Returns what the lowest non-detects keep, and
// each measured value's share.
fn hand_down(rising_values: [Reading], rising_limits: [Reading]) -> (F64, List<F64>) {
  (value_totals, limit_totals) = (running_totals(rising_values), running_totals(rising_limits))
  var shares = pooled(rising_values), kept = 0.0

  // Each reading below the last limit holds `growth` times the share that it started with.
  var values_left = rising_values.size, limits_left = rising_limits.size, growth = 1.0
  while limits_left > 0 {
    limit = rising_limits[limits_left - 1].value
    values_below = rising_values.partition_point(other => other.value < limit)
    limits_below = rising_limits.partition_point(other => other.value < limit)
    for edit share in shares[values_below..values_left] { share *= growth }

    handed = growth * (limit_totals[limits_left] - limit_totals[limits_below])
    started_below = value_totals[values_below] + limit_totals[limits_below]
    if started_below == 0.0 { kept = handed } else { growth += handed / started_below }
    values_left = values_below
    limits_left = limits_below
  }

  for edit share in shares[..values_left] { share *= growth }
  (kept, shares)
}

// Returns the total share of the first n readings, for each n from 0.
fn running_totals(readings: [Reading]) -> List<F64> {
  var totals: List<F64> = [0.0]
  for i, reading in readings { totals.push(totals[i] + reading.share) }
  totals
}

// Equal measurements split their shares equally. Non-detects make them all grow by one factor, so
// pooling them first gives what pooling them afterward would.
fn pooled(rising_values: [Reading]) -> List<F64> {
  var shares = List<F64>()
  for equal in rising_values.chunks_by(reading => reading.value) {
    shares.grow_by(equal.size, equal.sum(reading => reading.share) / F64(equal.size))
  }

  shares
}

fn Histogram.total(self) -> F64 { @ranks[@ranks.size - 1] }

// Equal values count as half below, so that ties share a score whatever order they were given in.
fn Histogram.share_below(self, measured_value: F64) -> F64 {
  values = @steps[@first_measured..@steps.size - 1]
  first = @first_measured + values.partition_point(value => value < measured_value)
  last = @first_measured + values.partition_point(value => value <= measured_value) - 1
  (@ranks[first] + @ranks[last]) / (2.0 * @total())
}

// Returns the lowest share at which the lines reach a limit that's within the bounds.
fn Histogram.share_reaching(self, limit: F64) -> F64 {
  step = @steps.partition_point(value => value < limit) - 1
  along = (limit - @steps[step]) / (@steps[step + 1] - @steps[step])
  (@ranks[step] + (@ranks[step + 1] - @ranks[step]) * along) / @total()
}

// This runs for every value that's drawn, so it looks its line up rather than search for it.
fn Histogram.quantile(self, share: F64) -> F64 {
  rank = share * @total()
  nearest = rank.round().to_int(0, @step_near.size - 1) else panic("a share is from 0 to 1")
  var step = @step_near[nearest]
  while @ranks[step + 1] <= rank and step + 2 < @ranks.size { step += 1 }
  (start, end) = (@ranks[step], @ranks[step + 1])
  (low, high) = (@steps[step], @steps[step + 1])

  // Rounding could otherwise carry the value just past the highest possible one.
  min(low + (high - low) * (rank - start) / (end - start), high)
}

fn normal_share_below(score: F64) -> F64 { 0.5 * (-score / 2.0.sqrt()).erfc() }

// This bisects, since it's only called once for each reading.
fn normal_quantile(share: F64) -> F64 {
  var low = -10.0, high = 10.0
  for _ in 0..56 {
    middle = (low + high) / 2.0
    if normal_share_below(middle) < share { low = middle } else { high = middle }
  }

  high
}
