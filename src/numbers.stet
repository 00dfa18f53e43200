// The numbers that the package accepts.

// A coordinate is multiplied by a ratio of two radii, and then squared. Within these limits that
// still fits in an F64, so no distance is ever infinite or NaN.
pub const max_magnitude = 1e50
pub const min_length = 1e-50

// A float holds every whole number up to this one.
pub const max_exact = 1 << 53

// These are both false for a NaN.
pub fn is_usable(number: F64) -> Bool { -max_magnitude <= number <= max_magnitude }
pub fn is_length(number: F64) -> Bool { min_length <= number <= max_magnitude }
