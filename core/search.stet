// The close look, which finds the hits of one window length in a short stretch of the stream.

import ./history { History }
import ./hit { Hit, Threshold }

// Adds the hits among the windows whose ends are in `first_end..=last_end`. It tries to rule out
// `stride` windows at a time, and halves the stride whenever that fails.
pub inline fn find_hits(
  history: History,
  threshold: Threshold,
  first_end: Int,
  last_end: Int,
  edit hits: List<Hit>,
) {
  var end = first_end, stride = last_end - first_end + 1
  while end <= last_end {
    start = end - threshold.length
    region_end = min(end + stride - 1, last_end)
    total = history.total(start, region_end)
    if total < threshold.count {
      // No count is negative, so no window in the region holds more than the region does.
      end = region_end + 1
    } else if region_end > end {
      stride /= 2
    } else {
      hits.push(Hit { start, end, total, threshold: threshold.count })
      end += 1
    }
  }
}
