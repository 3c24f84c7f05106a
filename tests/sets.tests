// A short way for tests to write a set of thresholds.

import ../core/hit { Threshold }

// Each pair is a length and its count.
pub fn set_of(pairs: [(Int, Int)]) -> List<Threshold> {
  pairs.map(((length, count)) => Threshold { length, count })
}
