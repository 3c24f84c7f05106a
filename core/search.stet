// The bottom layer of the search: the close look, which finds the hits of one length against one
// fixed threshold. Each layer calls the one below it:
//
//     nodes.find_band_hits     many lengths, most of which it rules out a band at a time
//     held.find_held_hits      one length, whose threshold may have changed during a window
//     search.find_fixed_hits   one length and one threshold
//
// Each takes its windows' ends as ticks. What it needs is named `can_find_…`, and what it promises
// is named `has_found_…`.

import ./episodes { Episode, OpenEpisodes, are_linked }
import ./history { Ends, History }
import ./hit { Hit, Threshold, is_better_peak }
import ./reports { Reports }
import ./rows { Span, Windows }
import ./stream { is_due }

// Reports the hits among the windows with these ends, and adds them to their episodes.
pub simd fn find_fixed_hits(
  history: History,
  threshold: Threshold,
  ends: Ends,
  edit open: OpenEpisodes,
  on_hit: fn(Hit),
) {
  proved require threshold.length >= 1 and threshold.count >= 1
  proved require can_find_fixed_hits(history, open, threshold.length, ends)
  claim has_found_fixed_hits(open, old open, history.counts, threshold, ends)

  // No window starts before tick 0.
  length = threshold.length
  possible = Ends { ..ends, first: max(ends.first, length) }
  if history.is_wide() {
    find_wide_hits(history, threshold, possible, edit open, on_hit)
    return
  }

  // Hits inside an episode all join it, whether or not they overlap each other.
  if possible.first <= possible.last
      and open.latest_covers(possible.first - length, possible.last) {
    report_run(history, threshold, possible, edit open, on_hit)
    return
  }

  windows = Windows { totals: history.narrow, length }
  limit = rows.to_total(threshold.count)
  proof history.narrow_windows_are_exact(length)
  var rest = history.span_of(possible)
  spec whole = rest
  while windows.find(limit, rest) is some(first) {
    invariant rest.last == whole.last and rest.first >= whole.first
    invariant has_found_fixed_hits(
      open,
      old open,
      history.counts,
      threshold,
      ends.before(history.oldest + rest.first),
    )

    // Each hit that ends less than a length after the first overlaps it.
    last = windows.find_back(limit, min(first + length - 1, rest.last))
    report_run(history, threshold, history.ends_of(Span { first, last }), edit open, on_hit)
    rest.first = first + length
  }
}

// Reports the hits with these ends, which all belong to one episode. Either that episode already
// covers the run's windows, or the first and last of them are hits that overlap.
simd fn report_run(
  history: History,
  threshold: Threshold,
  run: Ends,
  edit open: OpenEpisodes,
  on_hit: fn(Hit),
) {
  require threshold.length >= 1 and threshold.count >= 1
  proved require not history.is_wide() and threshold.length <= run.first <= run.last
  proved require can_find_fixed_hits(history, open, threshold.length, run)
  proved require are_linked(run.first - threshold.length, run.last, open.hits)
    or (run.last - run.first < threshold.length
      and stream.window(history.counts, threshold.length, run.first) >= threshold.count
      and stream.window(history.counts, threshold.length, run.last) >= threshold.count)
  claim has_found_fixed_hits(open, old open, history.counts, threshold, run)

  span = history.span_of(run)
  windows = Windows { totals: history.narrow, length: threshold.length }
  (length, count, limit) = (windows.length, threshold.count, rows.to_total(threshold.count))
  (hit_count, most) = windows.tally(limit, span)
  proof history.narrow_windows_are_exact(length)
  proof windows.none_reach_if_all_are_below(limit, span.first, span.last + 1)
  if hit_count == 0 { return }

  (start, end) = (run.first - length, run.last)
  open.record(report_each(windows, count, span, start, on_hit))
  prove hit_count == open.waiting.size and limit == count
  prove every hit: Hit {
    open.waiting.count_of(hit)
      == Int(is_due(hit, history.counts, run.first, run.last) and hit.rule() == threshold)
  }

  prove every hit in open.waiting {
    open.waiting.count_of(hit) > 0
      and is_due(hit, history.counts, run.first, run.last)
      and hit.rule() == threshold
  }

  proof if not are_linked(start, end, open.hits) {
    first = Hit { start, end: start + length, total: windows.total(span.first), threshold: count }
    last = Hit { start: end - length, end, total: windows.total(span.last), threshold: count }
    overlapping_hits_are_linked(first, last, open.waiting)
  }

  if not open.add_lesser(start, end, hit_count, most, limit) {
    peak_end =
      history.tick_at(windows.find(most, span) else panic("a run holds its greatest total"))
    peak = Hit { start: peak_end - length, end: peak_end, total: most, threshold: count }
    prove open.waiting.count_of(peak) > 0
    prove every hit in open.waiting { not is_better_peak(hit, peak) }
    open.add(Episode { start, end, hit_count, peak })
  }
}

// Tells the caller of each hit in a run, whose first window starts at the tick `start`.
inline fn report_each(
  windows: Windows,
  count: Int,
  span: Span,
  start: Size,
  on_hit: fn(Hit),
) -> Reports {
  proved require span.first <= span.last
  claim result.hits.size == windows.count_reaching(count, span.first, span.last + 1)
  claim every hit: Hit {
    result.hits.count_of(hit)
      == Int(is_in_run(hit, windows, count, span.first, span.last + 1, start))
  }

  // If `on_hit` does nothing, this loop is compiled away, as long as it has no guards and isn't
  // inlined into another loop.
  length = windows.length
  at_ends = windows.totals[span.first..=span.last]
  at_starts = windows.totals[span.first - length..][..at_ends.size]
  var reports = Reports()
  for at in 0..at_ends.size {
    invariant reports.hits.size == windows.count_reaching(count, span.first, span.first + at)

    total = at_ends[at] - at_starts[at]
    if total >= count {
      reports.send(
        Hit { start: start + at, end: start + at + length, total, threshold: count },
        on_hit,
      )
    }
  }

  reports
}

// Like `find_fixed_hits`, for totals that are too large for vectors.
fn find_wide_hits(
  history: History,
  threshold: Threshold,
  ends: Ends,
  edit open: OpenEpisodes,
  on_hit: fn(Hit),
) {
  proved require 1 <= threshold.length <= ends.first
  proved require can_find_fixed_hits(history, open, threshold.length, ends)
  claim has_found_fixed_hits(open, old open, history.counts, threshold, ends)

  (length, count) = (threshold.length, threshold.count)
  var from = ends.first, run: Episode? = none
  while history.find(length, count, from, ends.last) is some(end) {
    invariant from >= ends.first and open.closed == old open.closed
    invariant every hit: Hit {
      open.hits.count_of(hit) + open.waiting.count_of(hit)
        == (old open).hits.count_of(hit) + Int(
          is_due(hit, history.counts, ends.first, min(from - 1, ends.last))
            and hit.rule() == threshold
        )
    }

    invariant if run is some(chain) {
      chain.sums_up(open.waiting)
        and are_linked(chain.start, chain.end, open.waiting)
        and ends.first <= chain.start + length <= chain.end < from
        and chain.peak.rule() == threshold
    } else {
      open.waiting.size == 0
    }

    hit = Hit {
      start: end - length,
      end,
      total: history.total(end - length, end),
      threshold: count,
    }

    if edit run is some(chain) and hit.start < chain.end {
      chain.end = end
      chain.hit_count += 1
      if hit.total > chain.peak.total { chain.peak = hit }
    } else {
      if run is some(chain) { open.add(chain) }
      run = Episode { start: hit.start, end, hit_count: 1, peak: hit }
    }

    var reports = Reports()
    reports.send(hit, on_hit)
    open.record(reports)
    from = end + 1
  }

  if run is some(chain) { open.add(chain) }
}

// The claims above are written in these terms.

// Whether the windows of up to `length` ticks with these ends are all in the history, and clear of
// every closed episode.
pub spec fn can_find_fixed_hits(
  history: History,
  open: OpenEpisodes,
  length: Int,
  ends: Ends,
) -> Bool {
  first_start = max(0, ends.first - length)
  history.oldest <= first_start
    and ends.last <= history.counts.size
    and episodes.end_by(open.closed, first_start)
    and open.waiting.size == 0
}

// Whether all that has happened since `earlier` is that each of a threshold's hits with these ends
// was reported once, and gathered.
pub spec fn has_found_fixed_hits(
  open: OpenEpisodes,
  earlier: OpenEpisodes,
  counts: [Int],
  threshold: Threshold,
  ends: Ends,
) -> Bool {
  open.closed == earlier.closed and open.waiting.size == 0 and every hit: Hit {
    open.hits.count_of(hit)
      == earlier.hits.count_of(hit)
        + Int(is_due(hit, counts, ends.first, ends.last) and hit.rule() == threshold)
  }
}

// Whether a hit is one of the windows that end in `from..to`, the first of which starts at `start`.
spec fn is_in_run(hit: Hit, windows: Windows, count: Int, from: Int, to: Int, start: Int) -> Bool {
  at = from + hit.start - start
  from <= at < to
    and hit.end - hit.start == windows.length
    and hit.threshold == count
    and hit.total == windows.total(at)
}

proof fn overlapping_hits_are_linked(first: Hit, last: Hit, hits: [Hit]) {
  require hits.count_of(first) > 0, hits.count_of(last) > 0, last.start < first.end
  claim are_linked(first.start, last.end, hits)
}
