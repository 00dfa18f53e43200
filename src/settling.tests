// Site 0 is measured. The sites from 1 on are non-detects, which aren't fitted in that order.
fn any_fits(edit rng: random.Rng) -> List<Fit> {
  var sites: List<Size> = [1, 2, 3, 4]
  rng.shuffle(edit sites)
  List.filled_by(sites.size, step => Fit {
    site: sites[step],
    weights: ([Size(0)] + sites[..step]).map(site => (site, 1.3 * rng.float() - 0.5)),
    spread: 0.02 + rng.float(),
  })
}

// Draws from the fits with no limits, until every score happens to be within its own.
fn plain_settle(fits: [Fit], measured: F64, limits: [F64], edit rng: random.Rng) -> List<F64> {
  var scores = [measured; 5]
  loop {
    for fit in fits {
      mean = fit.weights.sum(((site, weight)) => weight * scores[site])
      scores[fit.site] = mean + fit.spread * rng.normal()
    }

    if fits.all(fit => scores[fit.site] <= limits[fit.site - 1]) { return copy scores[1..] }
  }
}

// True if the two samples' means are within five standard errors.
fn have_one_mean(a: [F64], b: [F64]) -> Bool {
  count = F64(a.size)
  (mean_a, mean_b) = (a.sum() / count, b.sum() / count)
  squares = a.sum(x => (x - mean_a).powi(2)) + b.sum(x => (x - mean_b).powi(2))
  mean_a.is_near(mean_b, 5.0 * squares.sqrt() / count)
}

test "settled scores have the means and products of draws that happen to keep to the limits" {
  var rng = random.new(each(0..4))
  fits = any_fits(edit rng)
  limits = List.filled_by(4, _ => rng.float() - 0.3)
  settled = List.filled_by(1000, _ => settle(fits, [0.5], limits, edit rng))
  plain = List.filled_by(1000, _ => plain_settle(fits, 0.5, limits, edit rng))
  for i, limit in limits {
    expect settled.all(scores => scores[i] <= limit)
    expect have_one_mean(settled.map(scores => scores[i]), plain.map(scores => scores[i]))
    for j in 0..=i {
      expect have_one_mean(settled.map(s => s[i] * s[j]), plain.map(s => s[i] * s[j]))
    }
  }
}

// The second score is the first to within 1e-4, so moving one at a time would get nowhere.
test "a later limit pulls down an earlier score that's tied to it" {
  fits = [Fit { site: 0 }, Fit { site: 1, weights: [(0, 1.0)], spread: 1e-4 }]
  var rng = random.new(1)
  firsts = List.filled_by(1000, _ => settle(fits, [], [5.0, 0.0], edit rng)[0])
  expect (firsts.sum() / 1000.0).is_near(-0.798, 0.08)
}

test "the order is random, except that limits far below the mean come first" {
  var rng = random.new(1)
  orders = Set.of(List.filled_by(100, _ => settling_order([0.5, -3.0, -0.9, 7.0, -40.0], edit rng)))
  expect orders.size == 6 and orders.all(order => order[..2] == [4, 1])
}
