// The close look, which finds the hits of one window length in a stretch of the stream.

import ./episodes { Episode, OpenEpisodes }
import ./history { History }
import ./hit { Hit, Threshold }
import ./rows { Span, Windows }

// Reports the hits among the windows that end at these positions of the history, and adds them to
// their episodes.
pub simd fn find_hits(
  history: History,
  threshold: Threshold,
  ends: Span,
  edit open: OpenEpisodes,
  on_hit: fn(Hit),
) {
  (length, oldest) = (threshold.length, history.oldest)

  // No window starts before tick 0.
  var rest = Span { ..ends, first: max(ends.first, length - oldest) }
  if history.is_wide() {
    find_wide_hits(history, threshold, oldest + rest.first, oldest + rest.last, edit open, on_hit)
    return
  }

  // Hits inside an episode all join it, whether or not they overlap each other.
  if rest.first <= rest.last
      and open.latest_covers(oldest + rest.first - length, oldest + rest.last) {
    report_run(history, threshold, rest, edit open, on_hit)
    return
  }

  windows = Windows { totals: history.narrow, length }
  limit = rows.to_total(threshold.count)
  while windows.find(limit, rest) is some(first) {
    // Each hit that ends less than a length after the first overlaps it.
    last = windows.find_back(limit, min(first + length - 1, rest.last))
    report_run(history, threshold, Span { first, last }, edit open, on_hit)
    rest.first = first + length
  }
}

// Reports the hits that end in a span, which all belong to one episode. Either that episode already
// covers the span's windows, or the first and last of them are hits that overlap.
simd fn report_run(
  history: History,
  threshold: Threshold,
  run: Span,
  edit open: OpenEpisodes,
  on_hit: fn(Hit),
) {
  require threshold.length >= 1 and threshold.count >= 1

  windows = Windows { totals: history.narrow, length: threshold.length }
  (length, count, limit) = (windows.length, threshold.count, rows.to_total(threshold.count))
  (hit_count, most) = windows.tally(limit, run)
  if hit_count == 0 { return }

  start: Size = history.oldest + run.first - length
  end = history.oldest + run.last
  if not open.add_lesser(start, end, hit_count, most, limit) {
    peak_end =
      history.oldest + (windows.find(most, run) else panic("a run holds its greatest total"))
    peak = Hit { start: peak_end - length, end: peak_end, total: most, threshold: count }
    open.add(Episode { start, end, hit_count, peak })
  }

  // If `on_hit` does nothing, this loop is compiled away, as long as it has no guards and isn't
  // inlined into another loop.
  at_ends = windows.totals[run.first..=run.last]
  at_starts = windows.totals[run.first - length..][..at_ends.size]
  for at in 0..at_ends.size {
    total = at_ends[at] - at_starts[at]
    if total >= count {
      on_hit(Hit { start: start + at, end: start + at + length, total, threshold: count })
    }
  }
}

// The same, for totals that are too large for vectors. These ends are ticks.
fn find_wide_hits(
  history: History,
  threshold: Threshold,
  first_end: Int,
  last_end: Int,
  edit open: OpenEpisodes,
  on_hit: fn(Hit),
) {
  (length, count) = (threshold.length, threshold.count)
  var from = first_end, run: Episode? = none
  while history.find(length, count, from, last_end) is some(end) {
    hit = Hit {
      start: end - length,
      end,
      total: history.total(end - length, end),
      threshold: count,
    }

    on_hit(hit)
    if edit run is some(chain) and hit.start < chain.end {
      chain.end = end
      chain.hit_count += 1
      if hit.total > chain.peak.total { chain.peak = hit }
    } else {
      if run is some(chain) { open.add(chain) }
      run = Episode { start: hit.start, end, hit_count: 1, peak: hit }
    }

    from = end + 1
  }

  if run is some(chain) { open.add(chain) }
}
