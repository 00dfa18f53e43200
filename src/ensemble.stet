// The surfaces that were drawn, and how often they exceed a threshold.

import ./refusal { Refusal }

// `surfaces[s][t]` is the value of surface s at target t.
pub type Ensemble { pub readonly surfaces: List<List<F64>>, pub readonly target_count: Size }
  claim every surface in @surfaces { surface.size == @target_count }

internal fn Ensemble.new(take surfaces: List<List<F64>>, target_count: Size) -> Ensemble {
  proved require every surface in surfaces { surface.size == target_count }
  claim identical(result.surfaces, old surfaces) and result.target_count == target_count

  Ensemble { surfaces, target_count }
}

// Returns, for each target, how many of the surfaces are strictly above the threshold there.
pub fn Ensemble.exceedance_counts(self, threshold: F64) -> List<Int> fails Refusal {
  claim fails == threshold.is_nan()
  claim if succeeds { result.size == @target_count }
  claim if succeeds {
    every target, count in result {
      count == @surfaces.count(surface => surface[target] > threshold)
    }
  }

  // Nothing is above a NaN, so every location would look safe.
  if threshold.is_nan() { fail :bad_threshold }

  var counts = List.filled(@target_count, 0)
  for surface in @surfaces {
    for target, value in surface { counts[target] += Int(value > threshold) }
  }

  counts
}
