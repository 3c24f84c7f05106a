// The close look, which finds the hits of one window length in a short stretch of the stream.

import ./history { History }
import ./hit { Hit, Threshold }

// This many windows are quicker to check one by one than to halve again.
const few_windows = 8

// Adds the hits among the windows whose ends are in `first_end..=last_end`.
pub fn find_hits(
  history: History,
  threshold: Threshold,
  first_end: Int,
  last_end: Int,
  edit hits: List<Hit>,
) {
  // No count is negative, so no window holds more than the region that covers them all.
  if history.total(first_end - threshold.length, last_end) < threshold.count { return }

  if last_end - first_end >= few_windows {
    middle = first_end + (last_end - first_end) / 2
    find_hits(history, threshold, first_end, middle, edit hits)
    find_hits(history, threshold, middle + 1, last_end, edit hits)
    return
  }

  for end in first_end..last_end + 1 {
    start = end - threshold.length
    total = history.total(start, end)
    if total >= threshold.count {
      hits.push(Hit { start, end, total, threshold: threshold.count })
    }
  }
}
