// The close look, which finds the hits of a band of lengths in a short stretch of the stream.

import ./bands { Band }
import ./episodes { Episode, OpenEpisodes }
import ./history { History }
import ./hit { Hit, Threshold }

// Reports a band's hits among the windows whose ends are in `first_end..=last_end`, and adds them
// to their episodes.
pub fn search(
  history: History,
  bands: [Band],
  band: Band,
  first_end: Int,
  last_end: Int,
  edit open: OpenEpisodes,
  on_hit: fn(Hit),
) {
  if history.total(max(0, first_end - band.longest), last_end) < band.lowest_count { return }
  if band.is_single() {
    threshold = Threshold { length: band.longest, count: band.lowest_count }
    find_hits(history, threshold, max(first_end, band.longest), last_end, edit open, on_hit)
  }

  for part in bands[band.parts_start..band.parts_end] {
    search(history, bands, part, first_end, last_end, edit open, on_hit)
  }
}

// Does that for one length. It tries to rule out `stride` windows at a time, and halves the stride
// whenever that fails.
inline fn find_hits(
  history: History,
  threshold: Threshold,
  first_end: Int,
  last_end: Int,
  edit open: OpenEpisodes,
  on_hit: fn(Hit),
) {
  var end = first_end, stride = last_end - first_end + 1, run: Episode? = none
  while end <= last_end {
    decreases last_end - end + stride

    start = end - threshold.length
    region_end = min(end + stride - 1, last_end)
    total = history.total(start, region_end)
    if total < threshold.count {
      // No count is negative, so no window in the region holds more than the region does.
      end = region_end + 1
    } else if region_end > end {
      stride /= 2
    } else {
      hit = Hit { start, end, total, threshold: threshold.count }
      on_hit(hit)
      if edit run is some(chain) and start < chain.end {
        chain.end = end
        chain.hit_count += 1
        if total > chain.peak.total { chain.peak = hit }
      } else {
        if run is some(chain) { open.add(chain) }
        run = Episode { start, end, hit_count: 1, peak: hit }
      }

      end += 1
    }
  }

  if run is some(chain) { open.add(chain) }
}
