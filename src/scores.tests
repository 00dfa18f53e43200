test "a draw weighs its neighbors' scores on each surface, and leaves the other sites alone" {
  var scores = Scores.new(3, [2.0], 2)
  scores.draw(Fit { site: 2, weights: [(0, 0.5)], spread: 0.25 }, [4.0, -8.0])
  scores.draw(Fit { site: 1, weights: [(2, 0.5), (0, -1.0)], spread: 0.5 }, [0.0, 1.0])
  expect scores.values == [2.0, 2.0, -1.0, -2.0, 2.0, -1.0]
}

test "a score that's too far either way, or NaN, isn't within a limit" {
  expect Scores.new(2, [3.0, -3.0], 1).are_within(3.0)
  expect not Scores.new(2, [0.0, each(3.1, -3.1, F64.nan())], 1).are_within(3.0)
}
