// The close look, which finds the hits of one window length in a stretch of the stream.

import ./episodes { Episode, OpenEpisodes }
import ./history { History }
import ./hit { Hit, Threshold }
import ./rows { Span, Windows }

// Reports the hits among the windows that end at these positions of the history, and adds them to
// their episodes.
pub simd fn find_hits(
  history: History,
  threshold: Threshold,
  ends: Span,
  edit open: OpenEpisodes,
  on_hit: fn(Hit),
) {
  (length, oldest) = (threshold.length, history.oldest)

  // No window starts before tick 0.
  var rest = Span { ..ends, first: max(ends.first, length - oldest) }
  if history.is_wide() {
    find_wide_hits(history, threshold, oldest + rest.first, oldest + rest.last, edit open, on_hit)
    return
  }

  windows = Windows { totals: history.narrow, length }
  count = rows.to_total(threshold.count)
  while windows.find(count, rest) is some(first) {
    // Each hit that ends less than a length after the first overlaps it, so together they're a run.
    run = Span { first, last: windows.find_back(count, min(first + length - 1, rest.last)) }
    (hit_count, most) = windows.tally(count, run)
    peak_end = oldest + (windows.find(most, run) else panic("a run holds its greatest total"))
    peak = Hit { start: peak_end - length, end: peak_end, total: most, threshold: threshold.count }
    start = oldest + first - length
    open.add(Episode { start, end: oldest + run.last, hit_count, peak })
    report_run(windows, run, start, threshold.count, on_hit)
    rest.first = first + length
  }
}

// The loop has no guards and a known count, so it's compiled away if `on_hit` does nothing.
inline fn report_run(
  windows: Windows,
  run: Span,
  first_start: Size,
  threshold: Int,
  on_hit: fn(Hit),
) {
  require threshold >= 1 and windows.length >= 1

  ends = windows.totals[run.first..=run.last]
  starts = windows.totals[run.first - windows.length..][..ends.size]
  for at in 0..ends.size {
    total = ends[at] - starts[at]
    start = first_start + at
    if total >= threshold {
      on_hit(Hit { start, end: start + windows.length, total, threshold })
    }
  }
}

// For totals that are too large for vectors. It tries to rule out `stride` windows at a time, and
// halves the stride whenever that fails.
fn find_wide_hits(
  history: History,
  threshold: Threshold,
  first_end: Int,
  last_end: Int,
  edit open: OpenEpisodes,
  on_hit: fn(Hit),
) {
  var end = first_end, stride = last_end - first_end + 1, run: Episode? = none
  while end <= last_end {
    decreases last_end - end + stride

    start = end - threshold.length
    region_end = min(end + stride - 1, last_end)
    total = history.total(start, region_end)
    if total < threshold.count {
      // No count is negative, so no window in the region holds more than the region does.
      end = region_end + 1
    } else if region_end > end {
      stride /= 2
    } else {
      hit = Hit { start, end, total, threshold: threshold.count }
      on_hit(hit)
      if edit run is some(chain) and start < chain.end {
        chain.end = end
        chain.hit_count += 1
        if total > chain.peak.total { chain.peak = hit }
      } else {
        if run is some(chain) { open.add(chain) }
        run = Episode { start, end, hit_count: 1, peak: hit }
      }

      end += 1
    }
  }

  if run is some(chain) { open.add(chain) }
}
