// Draws plausible surfaces that pass through known measurements, by sequential Gaussian simulation.

pub module

import ./src/geometry
import ./src/refusal
import ./src/sites

pub type Point = geometry.Point
pub type Measurement = sites.Measurement
pub type Refusal = refusal.Refusal
