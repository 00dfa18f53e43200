import random

fn skewed(values: [F64]) -> Scale { Scale.new(:like_measurements(0.0, 500.0), 1.0, values) }

test "a normal score counts standard deviations from the mean" {
  scale = Scale.new(:normal(10.0), 4.0, [])
  expect scale.score_of(13.0) == 1.5 and scale.value_of(-1.0) == 8.0
}

test "a measurement's score comes from its rank, and leads back to it" {
  scale = skewed([300.0, 1.0, 20.0, 2.0])
  (value, score) = each((1.0, -1.15034938), (2.0, -0.31863936), (300.0, 1.15034938))
  expect scale.score_of(value).is_near(score, 1e-8)
  expect scale.value_of(scale.score_of(value)).is_near(value, 1e-9)
}

test "other scores fall between the measurements, or in the tails" {
  scale = skewed([300.0, 1.0, 20.0, 2.0])
  expect scale.value_of(0.0) == 11.0
  expect scale.value_of(1.53412054).is_near(400.0, 1e-4)
  expect scale.value_of(-50.0) == 0.0 and scale.value_of(50.0) == 500.0
}

test "a value that was measured often is drawn often" {
  scale = skewed([0.0, 9.0, 0.0, 0.0])
  expect scale.score_of(0.0).is_near(-0.31863936, 1e-8)
  expect scale.value_of(0.3) == 0.0
}

test "values rise with scores, within the bounds" (first: u8, others: [u8], a: i16, b: i16) {
  scale = skewed(others.map(value => F64(value) / 0.51) + [F64(first)])
  (lower, higher) = (F64(min(a, b)) / 50.0, F64(max(a, b)) / 50.0)
  expect 0.0 <= scale.value_of(lower) <= scale.value_of(higher) <= 500.0
}

test "a histogram needs measurements, and bounds that hold them" {
  bounded: Distribution = :like_measurements(0.0, 500.0)
  expect bounded.validate([]) fails :no_measurements
  expect bounded.validate([1.0, each(-0.1, 501.0)]) fails :bad_bounds
  expect Distribution.like_measurements(0.0, F64.infinity()).validate([1.0]) fails :bad_bounds
}

fn censored(values: [F64], limits: [F64]) -> Histogram { Histogram.new(values, limits, 0.0, 100.0) }

test "the lines bend at each limit" {
  histogram = censored([20.0, 3.0, 8.0], [1.0, 5.0])
  expect histogram.corners.values == [0.0, 1.0, 3.0, 5.0, 8.0, 20.0, 100.0]
  expect histogram.in_parts(570.0) == [0.0, 203.0, 261.0, 330.6, 399.0, 513.0, 570.0]
  expect histogram.share_reaching(1.0) == 203.0 / 570.0 and histogram.share_reaching(5.0) == 0.58
  expect censored([20.0, 3.0, 8.0], [1.0, 100.0]).share_reaching(100.0) == 1.0
}

test "a limit keeps its share even if the part below it rounds to nothing" {
  histogram = Histogram.new([1e49], [1e-300], 0.0, 1e50)
  expect histogram.corners.values == [0.0, 1e-300, 1e49, 1e50]
  expect histogram.in_parts(4.0) == [0.0, 2.0, 3.0, 4.0]
}

test "the lines reach the upper bound even if the part above a limit rounds to nothing" {
  histogram = Histogram.new([-1e49], [1.0], -1e50, 2.0)
  expect histogram.share_reaching(1.0) == 1.0 and histogram.quantile(1.0) == 2.0
}

test "a limit stands at the first of the measurements that equal it" {
  histogram = censored([5.0, 5.0], [5.0, 5.0])
  expect histogram.share_reaching(5.0) == 0.625 and histogram.share_below(5.0) == 0.75
}

// Returns the (share, value) that the lines join. It adds one non-detect's share at a time.
fn plain_corners(values: [F64], limits: [F64], starting: [F64]) -> List<(F64, F64)> {
  readings =
    List.filled_by(starting.size, i => ((values + limits)[i], starting[i] / starting.sum()))
  measured = readings[..values.size].sorted()
  var corners: List<(F64, F64)> = [(0.0, 0.0)], total = 0.0
  for (value, _) in measured {
    pool = measured.filter(other => other.0 == value)
    share = pool.sum(other => other.1) / F64(pool.size)
    corners.push((total + share / 2.0, value))
    total += share
  }

  corners.push((total, 100.0))
  for (limit, share) in readings[values.size..].sorted() {
    at = corners.count(corner => corner.1 < limit)
    ((start, low), (end, high)) = (corners[at - 1], corners[at])
    held = start + (end - start) * (limit - low) / (high - low)
    if limit < high { corners.insert(at, (held, limit)) }
    for edit corner in corners { corner.0 += share * min(corner.0 / held, 1.0) }
  }

  corners
}

fn expect_plain_lines(histogram: Histogram, values: [F64], limits: [F64], starting: [F64]) {
  corners = plain_corners(values, limits, starting)

  // The plain shares are off by up to 1e-12, and a line can rise by 100 in half the least share.
  least = starting.min() else panic("there's a measurement")
  room = 1e-12 * 200.0 * F64(starting.size) / least
  for i in 1..corners.size {
    ((start, low), (end, high)) = (corners[i - 1], corners[i])
    for along in [0.0, 0.1, 0.5, 0.9, 1.0] {
      expect histogram.quantile(start + (end - start) * along)
        .is_near(low + (high - low) * along, room)
    }

    for limit in limits.filter(each => low < each <= high) {
      expect histogram.share_reaching(limit)
        .is_near(start + (end - start) * (limit - low) / (high - low), 1e-12)
    }
  }

  for value in values {
    tied = corners[1..corners.size - 1].filter(corner => corner.1 == value)
    expect histogram.share_below(value)
      .is_near(tied.sum(corner => corner.0) / F64(tied.size), 1e-12)
  }
}

// There are few values, so that they often equal each other, a limit or a bound.
fn few_values(bytes: [u8]) -> List<F64> { bytes.map(byte => 12.5 * F64(byte % 9)) }
fn few_limits(bytes: [u8]) -> List<F64> { bytes.map(byte => 6.25 * F64(1 + byte % 16)) }

test "the histogram is what adding one share at a time gives" (
  first: u8,
  others: [u8],
  bytes: [u8],
) {
  (values, limits) = (few_values(others + [first]), few_limits(bytes))
  starting = List.filled(values.size + limits.size, 1.0)
  expect_plain_lines(censored(values, limits), values, limits, starting)
}

fn any_shares(count: Size, edit rng: random.Rng) -> List<F64> {
  weights = List.filled_by(count, _ => 1.0 / F64(rng.between(1, 50)))
  weights.map(weight => weight * F64(count) / weights.sum())
}

test "with unequal starting shares, the histogram is what adding one at a time gives" (
  first: u8,
  others: [u8],
  bytes: [u8],
  seed: u32,
) {
  var rng = random.new(seed)
  (values, limits) = (few_values(others + [first]), few_limits(bytes))
  starting = any_shares(values.size + limits.size, edit rng)
  histogram = Histogram.with_shares(values, limits, starting, 0.0, 100.0)
  expect_plain_lines(histogram, values, limits, starting)
}

// Some of these are a rounding apart, and others so far apart that their ratio is 0 in floats.
const odd_numbers = [
  -1e50, -1e49, -1.0, 0.0, 5e-324, 1e-300, 1e-270, 1.0, 4.99, 5.0, 5.000000000000001, 1e49, 1e50,
]

test "whatever else was measured, non-detects' shares lie at or below their limits" (seed: u32) {
  var rng = random.new(seed)
  first = rng.below(odd_numbers.size - 1)
  choices = odd_numbers[first..=rng.between(first + 1, odd_numbers.size - 1)]
  values = List.filled_by(rng.between(1, 5), _ => choices[rng.below(choices.size)])
  limits = List.filled_by(rng.between(1, 30), _ => choices[1 + rng.below(choices.size - 1)])
  starting = any_shares(values.size + limits.size, edit rng)
  (low, high) = (choices[0], choices[choices.size - 1])
  histogram = Histogram.with_shares(values, limits, starting, low, high)

  for limit in limits {
    var owed = 0.0
    for i, other in limits {
      if other <= limit { owed += starting[values.size + i] / starting.sum() }
    }

    // This leaves room for the sum's rounding.
    owed -= 1e-14
    expect low <= histogram.quantile(owed) <= limit
    expect owed <= histogram.share_reaching(limit) <= 1.0
  }

  expect histogram.corners.ranks.is_sorted()
  expect histogram.quantile(0.0) == low and low <= histogram.quantile(1.0) <= high
}

// Returns where each corner stands, in this many parts of the whole.
fn Histogram.in_parts(self, parts: F64) -> List<F64> {
  @corners.ranks.map(rank => (parts * rank / @total()).round_to(12))
}

test "a non-detect adds its share in proportion to what's below its limit" {
  starting = [1.25, 1.25, 0.625, 0.625, 1.25]
  histogram = Histogram.with_shares([3.0, 8.0, 20.0], [1.0, 5.0], starting, 0.0, 100.0)
  expect histogram.corners.values == [0.0, 1.0, 3.0, 5.0, 8.0, 20.0, 100.0]
  expect histogram.in_parts(560.0) == [0.0, 160.0, 240.0, 336.0, 420.0, 525.0, 560.0]
}

test "equal measurements pool their shares, and have the score of the pool's middle" {
  starting = [3.0, 3.0, 1.0, 1.0, 1.0].map(ninths => 5.0 * ninths / 9.0)
  histogram = Histogram.with_shares([2.0, 6.0, 6.0, 30.0, 40.0], [], starting, 0.0, 100.0)
  expect histogram.in_parts(18.0) == [0.0, 3.0, 8.0, 12.0, 15.0, 17.0, 18.0]
  expect histogram.share_below(6.0).is_near(10.0 / 18.0, 1e-15)
}
