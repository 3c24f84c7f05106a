// The close look, which finds the hits of one window length in a short stretch of the stream.

import ./history { History }
import ./hit { Hit, Threshold }

// Adds the hits among the windows whose ends are in `first_end..=last_end`. It tries to rule out
// `stride` windows at a time, and halves the stride whenever that fails.
pub inline fn find_hits(
  history: History,
  threshold: Threshold,
  first_end: Int,
  last_end: Int,
  edit hits: List<Hit>,
) {
  proved require threshold.length >= 1 and threshold.count >= 1
  proved require history.oldest + threshold.length <= first_end <= last_end <= history.counts.size
  claim every hit: Hit {
    is_due = first_end <= hit.end <= last_end and hit.rule() == threshold
    hits.count_of(hit) == (old hits).count_of(hit) + Int(is_due and hit.occurs_in(history.counts))
  }

  var end = first_end, stride = last_end - first_end + 1
  while end <= last_end {
    decreases last_end - end + stride
    invariant first_end <= end <= last_end + 1 and stride >= 1
    invariant every hit: Hit {
      is_due = first_end <= hit.end < end and hit.rule() == threshold
      hits.count_of(hit) == (old hits).count_of(hit) + Int(is_due and hit.occurs_in(history.counts))
    }

    start = end - threshold.length
    region_end = min(end + stride - 1, last_end)
    total = history.total(start, region_end)
    if total < threshold.count {
      // No count is negative, so no window in the region holds more than the region does.
      proof region_bounds_hits(history.counts, start, region_end)
      end = region_end + 1
    } else if region_end > end {
      stride /= 2
    } else {
      hits.push(Hit { start, end, total, threshold: threshold.count })
      end += 1
    }
  }
}

// Why a region may be skipped: a hit inside it has a threshold of no more than the region's total.
pub proof fn region_bounds_hits(counts: [Int], start: Int, end: Int) {
  require 0 <= start <= end <= counts.size, every count in counts { count >= 0 }
  claim every hit: Hit {
    if start <= hit.start and hit.end <= end and hit.occurs_in(counts) {
      hit.threshold <= counts[start..end].sum()
    }
  }
}
