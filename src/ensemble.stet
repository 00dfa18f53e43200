// The surfaces that were drawn.

// `surfaces[s][t]` is the value of surface s at target t.
pub type Ensemble { pub readonly surfaces: List<List<F64>>, pub readonly target_count: Size }
  claim every surface in @surfaces { surface.size == @target_count }

internal fn Ensemble.new(take surfaces: List<List<F64>>, target_count: Size) -> Ensemble {
  proved require every surface in surfaces { surface.size == target_count }

  Ensemble { surfaces, target_count }
}
