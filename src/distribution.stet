// Converts between values and scores, which have mean 0 and variance 1.

import ./numbers
import ./refusal { Refusal }

// How the values are distributed over the whole field.
pub type Distribution =
  | normal(F64)  // A bell curve around this mean, with the variogram's variance.

pub type Scale { mean: F64, deviation: F64 }

pub fn Scale.new(distribution: Distribution, variance: F64) -> Scale fails Refusal {
  :normal(mean) = distribution
  if not numbers.is_usable(mean) { fail :bad_mean }
  Scale { mean, deviation: variance.sqrt() }
}

pub fn Scale.score_of(self, value: F64) -> F64 { (value - @mean) / @deviation }
pub fn Scale.value_of(self, score: F64) -> F64 { @mean + @deviation * score }
