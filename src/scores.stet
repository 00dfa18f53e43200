// The scores of the surfaces on one path. Every caller has to prove that it reads only the sites
// that have their scores, and draws only those that don't.

// The distribution of one site's score: a weight for each neighboring site, and the spread.
pub data Fit { site: Size = 0, weights: List<(Size, F64)> = [], spread: F64 = 1.0 }

// A fit that was drawn from, and the normal number that each surface used.
pub spec data Draw { fit: Fit, normals: List<F64> }

// A measured site has one score, which all of the surfaces share. `values` has a run of `count`
// scores for each of the other sites, and `run` is space for the one being drawn.
// `largest_inputs` has, for each surface, the size of the largest reading's score or normal number
// that its draws have used.
pub type Scores {
  pub readonly count: Size,
  pub readonly is_known: ProofOnly<List<Bool>>,
  pub readonly draws: ProofOnly<List<Draw>> = proof_only([]),
  measured: List<F64>,
  values: List<F64>,
  run: List<F64>,
  reading_count: Size,
  largest_inputs: List<F64>,
}
  claim @values.size == (@is_known.size - @measured.size) * @count and @run.size == @count
  claim every site in 0..@measured.size { @knows(site) }
  claim every draw in @draws { @agrees_with(draw) }

pub spec fn Scores.knows(self, site: Int) -> Bool { 0 <= site < @is_known.size and @is_known[site] }

// Starts with just the readings known. The measured sites come first, and then one for each of
// `hidden`, which has that site's score on each surface.
pub fn Scores.new(
  site_count: Size,
  measured: [F64],
  count: Size,
  hidden: [List<F64>] = [],
) -> Scores {
  proved require measured.size + hidden.size <= site_count
  claim result.count == count and result.is_known.size == site_count and result.draws.size == 0
  claim every site, is_known in result.is_known { is_known == (site < measured.size + hidden.size) }
  claim every site, score in measured {
    every surface in 0..count { identical(result.score(site, surface), score) }
  }

  claim every position, run in hidden {
    run.size == count and every surface, score in run {
      identical(result.score(measured.size + position, surface), score)
    }
  }

  // No unknown score is ever read. A NaN makes a slip show in the tests too, before any proof.
  var values = List.filled((site_count - measured.size) * count, F64.nan())
  for position, run in hidden { values.chunk(position, count).copy_from(run) }

  reading_count = measured.size + hidden.size
  spec is_known = range_list(0, site_count).map(site => site < reading_count)
  Scores {
    count,
    is_known: proof_only(is_known),
    measured,
    values,
    run: List.filled(count, 0.0),
    reading_count,
    largest_inputs: List.filled(count, 0.0),
  }
}

pub spec fn Scores.score(self, site: Int, surface: Int) -> F64 {
  if @measured.get(site) is some(score) { return score }
  @values.get((site - @measured.size) * @count + surface) else F64.nan()
}

pub fn Scores.get(self, site: Size, surface: Size) -> F64 {
  proved require @knows(site) and surface < @count
  claim identical(result, @score(site, surface))

  @measured.get(site) else @values[(site - @measured.size) * @count + surface]
}

// A sound surface's scores are about as large as the numbers that went into it. These leave room
// for it to overshoot them, and for any run of luck.
const max_overshoot = 3.0
const max_luck = 10.0

pub fn largest_sound_score(largest_input: F64) -> F64 { max_overshoot * largest_input + max_luck }

// A very smooth model can magnify errors at each step, most of all if the order isn't random.
// This is also true if a drawn score is NaN.
pub fn Scores.have_run_away(self) -> Bool {
  proved require every is_known in @is_known { is_known }

  largest_sound = @largest_inputs.map(largest_sound_score)
  for run in @values[(@reading_count - @measured.size) * @count..].chunks(@count) {
    for surface, score in run {
      if not (score.abs() <= largest_sound[surface]) { return true }
    }
  }

  false
}

spec fn Scores.weighted(self, fit: Fit, surface: Int) -> [F64] {
  fit.weights.map(((neighbor, weight)) => weight * @score(neighbor, surface))
}

// Floats round, so the order of a sum matters.
spec fn added_in_order(start: F64, terms: [F64]) -> F64 {
  last = terms.last() else return start
  added_in_order(start, terms[..terms.size - 1]) + last
}

// True if the site's scores are what this draw gives from the scores that its neighbors have now.
spec fn Scores.agrees_with(self, draw: Draw) -> Bool {
  opaque

  fit = draw.fit
  @knows(fit.site)
    and every (neighbor, _) in fit.weights { @knows(neighbor) }
    and draw.normals.size == @count
    and every surface, normal in draw.normals {
      identical(
        @score(fit.site, surface),
        added_in_order(fit.spread * normal, @weighted(fit, surface)),
      )
    }
}

// Draws the score of the fit's site on each of the surfaces.
pub fn Scores.draw(edit self, fit: Fit, normals: [F64]) {
  require normals.size == @count
  proved require fit.site < @is_known.size and not @knows(fit.site)
  proved require every (neighbor, _) in fit.weights { @knows(neighbor) }

  spec earlier = old self
  claim @count == earlier.count and @is_known == earlier.is_known.with_item_at(fit.site, true)
  claim identical(@draws, earlier.draws + [Draw { fit, normals }])
  claim every site in 0..@is_known.size {
    every surface in 0..@count {
      site == fit.site or identical(@score(site, surface), earlier.score(site, surface))
    }
  }

  keep_largest(normals, edit @largest_inputs)
  for surface, normal in normals { @run[surface] = fit.spread * normal }
  for done, (neighbor, weight) in fit.weights {
    invariant every surface, normal in normals {
      identical(
        @run[surface],
        added_in_order(fit.spread * normal, earlier.weighted(fit, surface)[..done]),
      )
    }

    if @measured.get(neighbor) is some(score) {
      add_to_each(weight * score, edit @run)
      for edit size in @largest_inputs { size = max(size, score.abs()) }
    } else {
      scores = @values.chunk(neighbor - @measured.size, @count)
      add_weighted(scores, weight, edit @run)
      if neighbor < @reading_count { keep_largest(scores, edit @largest_inputs) }
    }
  }

  @values.chunk(fit.site - @measured.size, @count).copy_from(@run)
  @is_known = proof_only(@is_known.with_item_at(fit.site, true))
  @draws = proof_only(@draws + [Draw { fit, normals }])

  prove every draw in @draws {
    every surface in 0..@count {
      identical(@weighted(draw.fit, surface), earlier.weighted(draw.fit, surface))
    }
  }
}

fn add_weighted(scores: [F64], weight: F64, edit totals: [F64]) {
  require scores.size == totals.size
  claim every i, score in scores { identical(totals[i], (old totals)[i] + weight * score) }

  for i, score in scores { totals[i] += weight * score }
}

fn add_to_each(term: F64, edit totals: [F64]) {
  claim every i, total in old totals { identical(totals[i], total + term) }

  for edit total in totals { total += term }
}

fn keep_largest(numbers: [F64], edit sizes: [F64]) {
  for i, number in numbers { sizes[i] = max(sizes[i], number.abs()) }
}
