const far = F64.infinity()

fn share_above(number: F64) -> F64 { 0.5 * (number / 2.0.sqrt()).erfc() }

test "the numbers follow the bell curve between the bounds" {
  (low, high) = each(
    (-far, far),
    (-far, 0.0),
    (-far, -2.0),
    (-0.3, 0.1),
    (0.4, 2.3),
    (0.4, 2.5),
    (0.5, far),
    (-3.0, -1.0),
    (20.0, 20.05),
  )
  var rng = random.new(1)
  drawn = List.filled_by(10_000, _ => normal_between(low, high, edit rng)).sorted()
  expect low <= drawn[0] and drawn[drawn.size - 1] <= high

  // This is Kolmogorov's test, which a sound sample fails once in a thousand.
  whole = share_above(low) - share_above(high)
  for rank, number in drawn {
    share = (share_above(low) - share_above(number)) / whole
    expect share.is_near(F64(rank) / 10_000.0, 0.0195)
  }
}

test "far out in a tail, the numbers stay close to the bound" {
  var rng = random.new(1)
  high = each(-40.0, -1e6)
  gaps = List.filled_by(10_000, _ => high - normal_between(-far, high, edit rng))
  expect gaps.all(gap => gap >= 0.0)
  expect (-high * gaps.sum() / 10_000.0).is_near(1.0, 0.04)
  expect normal_between(-far, -1e300, edit rng) == -1e300
}

test "any bounds give an answer, and a finite one if they leave room" (low: F64, high: F64) {
  var rng = random.new(1)
  drawn = normal_between(low, high, edit rng)
  expect drawn.is_finite() or not (low < high)
  expect normal_between(F64.nan(), high, edit rng).is_nan()
}
