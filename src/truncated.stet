// Draws from the part of a normal distribution that's between two bounds. It proposes numbers until
// one is accepted, since a quantile can't be worked out far into a tail. Over 30% of them are.

import random

// Either bound may be infinite. If they leave no room, or either is NaN, this returns `low`.
pub fn normal_between(low: F64, high: F64, edit rng: random.Rng) -> F64 {
  if not (low < high) { return low }
  if low >= tail_start { return in_tail(low, high, edit rng) }
  if high <= -tail_start { return -in_tail(-high, -low, edit rng) }
  if high - low < narrow_width { return in_narrow_gap(low, high, edit rng) }

  loop {
    proposed = rng.normal()
    if low <= proposed <= high { return proposed }
  }
}

const tail_start = 0.5
const narrow_width = 2.0

// Beyond `low`, the bell curve falls as an exponential times a bell curve around `low`.
fn in_tail(low: F64, high: F64, edit rng: random.Rng) -> F64 {
  share_in_bounds = -(-low * (high - low)).expm1()
  loop {
    excess = -(-rng.float() * share_in_bounds).log1p() / low
    if rng.float() < (-0.5 * excess * excess).exp() { return low + excess }
  }
}

fn in_narrow_gap(low: F64, high: F64, edit rng: random.Rng) -> F64 {
  loop {
    proposed = low + (high - low) * rng.float()
    if rng.float() < (-0.5 * proposed * proposed).exp() { return proposed }
  }
}
