// Gives each surface its hidden scores, by fitting the field's non-detects and settling them.

part of field

// `runs` has, for each non-detect, its hidden score on each surface.
type Settled { runs: List<List<F64>>, has_runaway: Bool }

// Settles the hidden scores of one surface for each seed, which only a non-detect needs.
fn Field.settled(self, seeds: [u64?]) -> Settled {
  claim result.runs.size == @limit_scores.size

  if @limit_scores.is_empty() { return Settled { runs: [], has_runaway: false } }

  var runs = @limit_scores.map(_ => List<F64>()), has_runaway = false
  for given in seeds {
    seed = given else panic("a draw with non-detects is refused unless each surface has a seed")
    var rng = random.stream(seed, hidden_stream)
    fits = @fits_for_settling(settling_order(@limit_scores, edit rng))
    hidden = settle(fits, @measured_scores, @limit_scores, edit rng)
    if have_run_away(hidden, fits, @measured_scores, @limit_scores) { has_runaway = true }
    for position, score in hidden { runs[position].push(score) }
  }

  Settled { runs, has_runaway }
}

// A caller may have made a surface's other numbers from the same seed, so this is a far-off stream.
const hidden_stream = 1 << 61

// Fits each non-detect in this order to the measurements and the earlier ones.
fn Field.fits_for_settling(self, order: [Size]) -> List<Fit> {
  proved require has_no_repeats(order)

  spec first = @measured_scores.size
  claim result.size == order.size and every step, fit in result {
    fit.site == first + order[step]
      and obeys_search_and_octants(fit, @finder)
      and every (neighbor, _) in fit.weights {
        neighbor < first or any earlier in order[..step] { neighbor == first + earlier }
      }
  }

  sites = order.map(position => Size(@measured_scores.size + position))
  never_known = Int.max_value()
  var turns = List.filled_by(@sites.points.size, site => if site < @measured_scores.size {
    -1
  } else {
    never_known
  })

  for step, site in sites {
    invariant every done, earlier in sites[..step] {
      earlier < turns.size and turns[earlier] == done
    }

    invariant every other, turn in turns {
      other < first or turn == never_known or (0 <= turn < step and sites[turn] == other)
    }

    turns[site] = step
  }

  var fits = List<Fit>()
  fit_all(sites, @variogram, @finder, @finder.schedule(turns), edit fits)
  fits
}
