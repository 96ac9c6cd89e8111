// Random measurements and scanners. A test that names a seed depends on the order of these draws.

import random { Rng }
import /examples/page { Scanner }

pub fn between(edit rng: Rng, low: F64, high: F64) -> F64 { low + (high - low) * rng.float() }

// Returns a scanner whose pixels to a space are within a range, and that tilts either way.
pub fn random_scanner(edit rng: Rng, spaces: (F64, F64), max_tilt: F64 = 4.0) -> Scanner {
  pixels_per_space = between(edit rng, spaces.0, spaces.1)
  with_random_tilt(edit rng, pixels_per_space, max_tilt)
}

pub fn with_random_tilt(edit rng: Rng, pixels_per_space: F64, max_tilt: F64 = 4.0) -> Scanner {
  Scanner { pixels_per_space, tilt_degrees: between(edit rng, -max_tilt, max_tilt) }
}

pub fn with_random_size(edit rng: Rng, spaces: (F64, F64), tilt_degrees: F64) -> Scanner {
  Scanner { pixels_per_space: between(edit rng, spaces.0, spaces.1), tilt_degrees }
}
