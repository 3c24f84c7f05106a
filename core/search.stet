// The close look, which finds the hits of one window length in a short stretch of the stream.

import ./episodes { Episode, OpenEpisodes }
import ./history { History }
import ./hit { Hit, Threshold }

// Reports the hits among the windows whose ends are in `first_end..=last_end`, and adds them to
// their episodes. It tries to rule out `stride` windows at a time, and halves the stride whenever
// that fails.
pub inline fn find_hits(
  history: History,
  threshold: Threshold,
  first_end: Int,
  last_end: Int,
  edit open: OpenEpisodes,
  on_hit: fn(Hit),
) {
  var end = first_end, stride = last_end - first_end + 1, run: Episode? = none
  while end <= last_end {
    decreases last_end - end + stride

    start = end - threshold.length
    region_end = min(end + stride - 1, last_end)
    total = history.total(start, region_end)
    if total < threshold.count {
      // No count is negative, so no window in the region holds more than the region does.
      end = region_end + 1
    } else if region_end > end {
      stride /= 2
    } else {
      hit = Hit { start, end, total, threshold: threshold.count }
      on_hit(hit)
      if edit run is some(chain) and start < chain.end {
        chain.end = end
        chain.hit_count += 1
        if total > chain.peak.total { chain.peak = hit }
      } else {
        if run is some(chain) { open.add(chain) }
        run = Episode { start, end, hit_count: 1, peak: hit }
      }

      end += 1
    }
  }

  if run is some(chain) { open.add(chain) }
}
