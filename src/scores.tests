test "a draw weighs its neighbors' scores on each surface, and leaves the other sites alone" {
  var scores = Scores.new(3, [2.0], 2)
  scores.draw(Fit { site: 2, weights: [(0, 0.5)], spread: 0.25 }, [4.0, -8.0])
  scores.draw(Fit { site: 1, weights: [(2, 0.5), (0, -1.0)], spread: 0.5 }, [0.0, 1.0])
  expect scores.measured == [2.0] and scores.values == [-1.0, -2.0, 2.0, -1.0]
}

// The score is drawn from a measured score of 1, so the largest sound one is 13.
fn is_runaway(score: F64) -> Bool {
  var scores = Scores.new(2, [1.0], 1)
  scores.draw(Fit { site: 1, weights: [(0, score)] }, [0.0])
  scores.have_run_away()
}

test "a score that's too far either way, or NaN, has run away" {
  expect not is_runaway(each(13.0, -13.0))
  expect is_runaway(each(13.1, -13.1, F64.nan()))
}
