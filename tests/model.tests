// The spec, done the slow and obvious way. This shares the package's records, and none of its code.

import ../core/hit { Hit, Threshold }

// Checks every length at every tick.
pub fn hits(thresholds: [Threshold], counts: [Int]) -> List<Hit> {
  var found = List<Hit>()
  for end in 1..=counts.size {
    for threshold in thresholds {
      start = end - threshold.length
      if start < 0 { continue }
      total = counts[start..end].sum(count => i128(count))
      if total >= threshold.count {
        found.push(Hit { start, end, total, threshold: threshold.count })
      }
    }
  }

  in_order(found)
}

pub fn in_order(found: [Hit]) -> List<Hit> { found.sorted_by(hit => (hit.start, hit.end)) }
