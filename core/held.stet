// The middle layer of the search, which adds changes of thresholds. It splits a length's windows by
// the threshold that each is held to, and has search.stet look through each group.

import ./changes
import ./episodes { OpenEpisodes }
import ./history { Ends, History }
import ./hit { Hit, Threshold }
import ./schedule { Schedule }
import ./search { find_fixed_hits }
import ./stream { is_due }

// Reports a length's hits among the windows with these ends. `threshold` is the one in force, but a
// window that starts before it took over may be held to a higher one.
pub inline fn find_held_hits(
  history: History,
  schedule: Schedule,
  threshold: Threshold,
  ends: Ends,
  edit open: OpenEpisodes,
  on_hit: fn(Hit),
) {
  proved require schedule.thresholds.has(threshold)
  proved require can_find_held_hits(history, schedule, open, ends)
  claim has_found_held_hits(open, old open, history.counts, schedule, threshold, ends)

  first_start = ends.first - threshold.length
  if first_start >= schedule.began {
    proof schedule.later_windows_have_one_threshold(threshold, first_start)
    find_fixed_hits(history, threshold, ends, edit open, on_hit)
  } else {
    find_hits_by_step(history, schedule, threshold, ends, edit open, on_hit)
  }
}

// This is apart from `find_held_hits`, so that its callers need only hold the usual case.
fn find_hits_by_step(
  history: History,
  schedule: Schedule,
  threshold: Threshold,
  ends: Ends,
  edit open: OpenEpisodes,
  on_hit: fn(Hit),
) {
  proved require schedule.thresholds.has(threshold)
  proved require can_find_held_hits(history, schedule, open, ends)
  claim has_found_held_hits(open, old open, history.counts, schedule, threshold, ends)

  length = threshold.length
  last_start = ends.last - length
  var start = ends.first - length
  while start <= last_start {
    decreases last_start + 1 - start
    invariant start + length >= ends.first
    invariant has_found_held_hits(
      open,
      old open,
      history.counts,
      schedule,
      threshold,
      ends.before(start + length),
    )

    step = schedule.step_from(threshold, start)
    start = min(step.end, last_start + 1)
    if step.start >= start { continue }
    step_ends = Ends { first: step.start + length, last: start - 1 + length }
    find_fixed_hits(history, Threshold { length, count: step.count }, step_ends, edit open, on_hit)
  }
}

// The claims above are written in these terms.

// Whether these ends come under the thresholds in force, and any hit that has one of them is in the
// history, and clear of every closed episode.
pub spec fn can_find_held_hits(
  history: History,
  schedule: Schedule,
  open: OpenEpisodes,
  ends: Ends,
) -> Bool {
  horizon = changes.horizon(schedule.given, ends.first - 1)
  schedule.began < ends.first
    and history.oldest <= horizon
    and ends.last <= history.counts.size
    and episodes.end_by(open.closed, horizon)
    and open.waiting.size == 0
}

// Like `search.has_found_fixed_hits`, for the hits of a threshold's length, whatever they're held
// to.
pub spec fn has_found_held_hits(
  open: OpenEpisodes,
  earlier: OpenEpisodes,
  counts: [Int],
  schedule: Schedule,
  threshold: Threshold,
  ends: Ends,
) -> Bool {
  open.closed == earlier.closed and open.waiting.size == 0 and every hit: Hit {
    open.hits.count_of(hit)
      == earlier.hits.count_of(hit)
        + Int(is_due(hit, counts, ends.first, ends.last) and schedule.rule_for(hit) == threshold)
  }
}
