// What the proofs know about a whole stream of counts. None of this is built.

import ./changes { Change, is_held }
import ./hit { Hit, Threshold }

// The number of events before a tick. There are none outside the stream.
pub spec fn events_before(counts: [Int], tick: Int) -> Int {
  opaque

  claim if tick <= 0 or counts.size == 0 { result == 0 }

  counts[..max(0, min(tick, counts.size))].sum()
}

// The number of events in the `length` ticks before `end`.
pub spec fn window(counts: [Int], length: Int, end: Int) -> Int {
  events_before(counts, end) - events_before(counts, end - length)
}

pub spec fn are_valid(counts: [Int]) -> Bool {
  every count in counts { count >= 0 }
}

// The counts of a quiet stretch.
pub spec fn zeros(ticks: Int) -> [Int] {
  opaque

  claim result.size == max(0, ticks) and every count in result { count == 0 }

  range_list(0, max(0, ticks)).map(_ => 0)
}

// This is `Hit.occurs_in`, in terms of running totals.
pub spec fn has(counts: [Int], hit: Hit) -> Bool {
  hit.end <= counts.size and hit.total == window(counts, hit.end - hit.start, hit.end)
}

// Whether a hit is a window of the stream that ends in `first_end..=last_end`.
pub spec fn is_due(hit: Hit, counts: [Int], first_end: Int, last_end: Int) -> Bool {
  has(counts, hit) and first_end <= hit.end <= last_end
}

// Whether each window of `length` ticks that ends in `first_end..=last_end` is below `count`.
pub spec fn stays_below(
  counts: [Int],
  length: Int,
  count: Int,
  first_end: Int,
  last_end: Int,
) -> Bool {
  every end in first_end..=last_end { window(counts, length, end) < count }
}

pub spec fn is_hit(given: [Change], counts: [Int], hit: Hit) -> Bool {
  has(counts, hit) and is_held(given, hit)
}

// How many of the thresholds would make this window a hit, if they had always been in force.
pub spec fn times_hit(thresholds: [Threshold], counts: [Int], hit: Hit) -> Int {
  if has(counts, hit) { thresholds.count_of(hit.rule()) } else { 0 }
}

// Whether no hit with a length in `shortest..=longest` ends in `first_end..=last_end`.
pub spec fn has_no_hits(
  thresholds: [Threshold],
  counts: [Int],
  shortest: Int,
  longest: Int,
  first_end: Int,
  last_end: Int,
) -> Bool {
  every hit: Hit {
    if shortest <= hit.end - hit.start <= longest and first_end <= hit.end <= last_end {
      times_hit(thresholds, counts, hit) == 0
    }
  }
}

pub proof fn totals_are_sums(counts: [Int]) {
  claim every hit: Hit { has(counts, hit) == hit.occurs_in(counts) }
}

pub proof fn totals_never_fall(counts: [Int], earlier: Int, later: Int) {
  about are_valid(counts), events_before(counts, earlier), events_before(counts, later)
  claim if are_valid(counts) and earlier <= later {
    events_before(counts, earlier) <= events_before(counts, later)
  }
}

pub proof fn appending_adds_to_totals(counts: [Int], more: [Int]) {
  claim every tick: Int {
    if tick <= counts.size {
      events_before(counts + more, tick) == events_before(counts, tick)
    }
  }

  claim every tick in counts.size..=counts.size + more.size {
    events_before(counts + more, tick)
      == events_before(counts, counts.size) + more[..tick - counts.size].sum()
  }
}

pub proof fn zeros_add_no_events(counts: [Int], ticks: Int) {
  claim every tick: Int {
    events_before(counts + zeros(ticks), tick) == events_before(counts, min(tick, counts.size))
  }
}

pub proof fn zeros_add_up(first: Int, second: Int) {
  require first >= 0, second >= 0
  claim zeros(first) + zeros(second) == zeros(first + second)
}

// Why a region may be skipped: no count is negative, so no window inside it holds more than it
// does.
pub proof fn low_regions_hide_no_hits(
  counts: [Int],
  length: Int,
  count: Int,
  first_end: Int,
  last_end: Int,
) {
  require are_valid(counts) and stays_below(counts, length, count, first_end, last_end)
  claim every hit: Hit {
    if is_due(hit, counts, first_end, last_end) and hit.end - hit.start <= length {
      hit.threshold < count
    }
  }
}
