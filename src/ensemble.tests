fn sample() -> Ensemble {
  Ensemble.new([[1.0, 5.0, 2.0, 3.0], [0.0, 4.0, 2.0, -3.0]], 4)
}

test "a value that equals the threshold doesn't exceed it" {
  expect sample().exceedance_counts(2.0) == [0, 2, 0, 1]
}

test "an infinite threshold has an answer, and a NaN is refused" {
  expect sample().exceedance_counts(-F64.infinity()) == [2, 2, 2, 2]
  expect sample().exceedance_counts(F64.infinity()) == [0, 0, 0, 0]
  expect sample().exceedance_counts(F64.nan()) fails :bad_threshold
}

test "with no surfaces, every target still has a count" {
  expect Ensemble.new([], 2).exceedance_counts(0.0) == [0, 0]
}
