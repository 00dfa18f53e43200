// Converts between values and scores, which are normal with mean 0 and variance 1.

import ./numbers
import ./refusal { Refusal }

// How the values are distributed over the whole field.
pub type Distribution =
  // A bell curve around this mean, with the variogram's variance.
  | normal(F64)
  // The readings' own histogram, with straight tails out to these lower and upper bounds.
  // The variogram then describes their normal scores, and is scaled to a variance of 1.
  // Choose bounds that are plausible on this site, such as 0 and twice the highest reading, and not
  // the most that the unit allows. A generous bound invents risk, and a tight one can hide it.
  | like_measurements(F64, F64)

internal spec fn Distribution.suits(self, measured_values: [F64]) -> Bool {
  match self {
    :normal(mean) => numbers.is_usable(mean)
    :like_measurements(low, high) => measured_values.size > 0
      and numbers.is_usable(low)
      and numbers.is_usable(high)
      and every value in measured_values { low <= value <= high }
  }
}

internal fn Distribution.validate(self, measured_values: [F64]) fails Refusal {
  claim succeeds == @suits(measured_values)

  match self {
    :normal(mean) => if not numbers.is_usable(mean) { fail :bad_mean }
    :like_measurements(low, high) => {
      if measured_values.is_empty() { fail :no_measurements }
      holds_every_value = measured_values.all(value => low <= value <= high)
      if not (holds_every_value and numbers.is_usable(low) and numbers.is_usable(high)) {
        fail :bad_bounds
      }
    }
  }
}

// A histogram has no values below a limit at its lower bound, and its lines never reach one that's
// over its upper bound.
internal fn Distribution.allows_limit(self, limit: F64) -> Bool {
  match self {
    :normal(_) => true
    :like_measurements(low, high) => low < limit <= high
  }
}

pub type Scale = bell(Bell) | histogram(Histogram)

pub fn Scale.new(
  distribution: Distribution,
  variance: F64,
  measured_values: [F64],
  limits: [F64] = [],
) -> Scale {
  proved require distribution.suits(measured_values)
  proved require every limit in limits { distribution.allows_limit(limit) }

  match distribution {
    :normal(mean) => :bell(Bell { mean, deviation: variance.sqrt() })
    :like_measurements(low, high) => :histogram(Histogram.new(measured_values, limits, low, high))
  }
}

pub fn Scale.score_of(self, measured_value: F64) -> F64 {
  match self {
    :bell(bell) => (measured_value - bell.mean) / bell.deviation
    :histogram(histogram) => normal_quantile(histogram.share_below(measured_value))
  }
}

pub fn Scale.score_of_limit(self, limit: F64) -> F64 {
  match self {
    :bell(_) => @score_of(limit)
    :histogram(histogram) => normal_quantile(histogram.share_reaching(limit))
  }
}

// This runs for every value that's drawn, so no survey may make it slow.
pub fn Scale.value_of(self, score: F64) -> F64 {
  match self {
    :bell(bell) => bell.mean + bell.deviation * score
    :histogram(histogram) => histogram.quantile(normal_share_below(score))
  }
}

pub type Bell { mean: F64, deviation: F64 }

// Straight lines that join each corner to the next, so line i starts at corner i. The corners are
// the bounds, and between them the measured values and the limits in order.
pub type Histogram {
  corners: Corners,
  line_near: List<Size>,  // For each whole rank, the line that's half a rank before it.
} where corners.values.size >= 3

// Each corner has a value, and a rank that says where it stands, in units of the average location's
// share. With one list of pairs, bisecting the ranks made drawing in a crowd a tenth slower.
type Corners { values: List<F64> = [], ranks: List<F64> = [] } where ranks.size == values.size

fn Corners.push(edit self, value: F64, rank: F64) {
  @values.push(value)
  @ranks.push(rank)
}

fn Corners.reverse(edit self) {
  @values.reverse()
  @ranks.reverse()
}

fn Corners.last_value(self) -> F64 { @values[@values.size - 1] }

// Returns the rank at which this line reaches the value.
fn Corners.rank_on(self, line: Size, value: F64) -> F64 {
  along = (value - @values[line]) / (@values[line + 1] - @values[line])
  (start, end) = (@ranks[line], @ranks[line + 1])

  // Rounding could otherwise carry the rank just past the line's end.
  min(start + (end - start) * along, end)
}

fn Histogram.new(values: [F64], limits: [F64], low: F64, high: F64) -> Histogram {
  Histogram.with_shares(values, limits, List.filled(values.size + limits.size, 1.0), low, high)
}

// Returns a histogram with the same bounds, whose readings start with these shares.
pub fn Histogram.reweighted(self, values: [F64], limits: [F64], starting: [F64]) -> Histogram {
  Histogram.with_shares(values, limits, starting, @corners.values[0], @corners.last_value())
}

// `starting` has the share that each value starts with, and then each limit. They average 1.
fn Histogram.with_shares(
  values: [F64],
  limits: [F64],
  starting: [F64],
  low: F64,
  high: F64,
) -> Histogram {
  measured = corners_for(rising(values, starting[..values.size]), low, high)
  corners = bent_at_limits(measured, rising(limits, starting[values.size..]))
  line_near = List<Size>.filled_by(values.size + limits.size + 2, rank => {
    corners.ranks[1..corners.ranks.size - 1].partition_point(end => end <= F64(rank) - 0.5)
  })

  Histogram { corners, line_near }
}

// A measured value or a limit, and the share that it starts with.
data Reading { value: F64, share: F64 }

// Ties are sorted by share, so that not even a sum's rounding depends on how they were listed.
fn rising(values: [F64], shares: [F64]) -> List<Reading> {
  var readings = List.filled_by(values.size, i => Reading { value: values[i], share: shares[i] })
  readings.sort_by(reading => (reading.value, reading.share))
  readings
}

// The lines for the measurements alone, in which each stands in the middle of its share.
fn corners_for(rising_values: [Reading], low: F64, high: F64) -> Corners {
  var corners = Corners {}, total = 0.0
  corners.push(low, 0.0)
  for i, share in pooled(rising_values) {
    corners.push(rising_values[i].value, total + share / 2.0)
    total += share
  }

  corners.push(high, total)
  corners
}

// From the lowest limit up, each non-detect adds its share to the part that's below its limit, in
// proportion to what's there. So a corner is moved along by the shares of the limits up to it, and
// then stretched by each higher one. Going from the top down gathers those stretches in one pass.
fn bent_at_limits(measured: Corners, rising_limits: [Reading]) -> Corners {
  added = running_totals(rising_limits)
  var corners = Corners {}, left = measured.values.size

  // The part below the last limit is stretched from the first of these widths to the second. Their
  // ratio can be too large for a float, but a rank's ratio to the first is at most 1.
  var width = 1.0, stretched = 1.0
  for i, limit in reverse rising_limits {
    while measured.values[left - 1] >= limit.value {
      left -= 1
      corners.push(measured.values[left], (measured.ranks[left] + added[i + 1]) / width * stretched)
    }

    reached = measured.rank_on(left - 1, limit.value)
    stretched = (reached + added[i + 1]) / width * stretched
    width = reached + added[i]
    if limit.value < corners.last_value() { corners.push(limit.value, stretched) }
  }

  // The lower bound stays where it is. If no measurement is left, `width` may have rounded to 0.
  for i in reverse 1..left {
    corners.push(measured.values[i], measured.ranks[i] / width * stretched)
  }

  corners.push(measured.values[0], measured.ranks[0])
  corners.reverse()
  corners
}

// Returns the total share of the first n readings, for each n from 0.
fn running_totals(readings: [Reading]) -> List<F64> {
  var totals: List<F64> = [0.0]
  for i, reading in readings { totals.push(totals[i] + reading.share) }
  totals
}

// Equal measurements split their shares equally.
fn pooled(rising_values: [Reading]) -> List<F64> {
  var shares = List<F64>()
  for equal in rising_values.chunks_by(reading => reading.value) {
    shares.grow_by(equal.size, equal.sum(reading => reading.share) / F64(equal.size))
  }

  shares
}

fn Histogram.total(self) -> F64 { @corners.ranks[@corners.ranks.size - 1] }

// Equal values count as half below, so that ties share a score whatever order they were given in.
fn Histogram.share_below(self, measured_value: F64) -> F64 {
  values = @corners.values[1..@corners.values.size - 1]
  first = 1 + values.partition_point(value => value < measured_value)
  last = values.partition_point(value => value <= measured_value)
  (@corners.ranks[first] + @corners.ranks[last]) / (2.0 * @total())
}

// Returns the lowest share at which the lines reach one of the histogram's limits.
fn Histogram.share_reaching(self, limit: F64) -> F64 {
  @corners.ranks[@corners.values.partition_point(value => value < limit)] / @total()
}

// With equal shares, the nearest whole rank gives the line. With unequal ones it only narrows the
// search, since a whole crowd's lines can lie within one rank.
fn Histogram.quantile(self, share: F64) -> F64 {
  rank = share * @total()
  nearest = rank.round().to_int(0, @line_near.size - 2) else panic("a share is from 0 to 1")
  var line = @line_near[nearest]
  if @corners.ranks[line + 1] <= rank {
    line += @corners.ranks[line + 1..=@line_near[nearest + 1]].partition_point(end => end <= rank)
  }

  (start, end) = (@corners.ranks[line], @corners.ranks[line + 1])
  (low, high) = (@corners.values[line], @corners.values[line + 1])

  // Rounding can leave no share between the highest limit and the upper bound.
  if start == end { return high }

  // Rounding could otherwise carry the value just past the upper bound.
  min(low + (high - low) * (rank - start) / (end - start), high)
}

fn normal_share_below(score: F64) -> F64 { 0.5 * (-score / 2.0.sqrt()).erfc() }

// This bisects, since it's only called once for each reading.
fn normal_quantile(share: F64) -> F64 {
  var low = -10.0, high = 10.0
  for _ in 0..56 {
    middle = (low + high) / 2.0
    if normal_share_below(middle) < share { low = middle } else { high = middle }
  }

  high
}
