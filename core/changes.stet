// What the proofs know about all the sets of thresholds that a stream has had. None of this is
// built.

import ./hit { Hit, Threshold }

// A set of thresholds, and the number of ticks that came before it was given. A stream's list of
// these begins with its first set, at tick 0.
pub spec data Change { tick: Int, thresholds: List<Threshold> }

// The last set that was given before a tick arrived.
pub spec fn in_force(changes: [Change], tick: Int) -> [Threshold] {
  latest = changes.last() else return []
  if latest.tick <= tick { latest.thresholds } else { in_force(changes[..changes.size - 1], tick) }
}

// A length's threshold at a tick, or 0 if it wasn't watched.
pub spec fn count_at(changes: [Change], length: Int, tick: Int) -> Int {
  opaque

  count_for(in_force(changes, tick), length)
}

pub spec fn count_for(thresholds: [Threshold], length: Int) -> Int {
  opaque

  claim if result != 0 {
    any threshold in thresholds { threshold.length == length and threshold.count == result }
  }

  thresholds.first_where(threshold => threshold.length == length)?.count else 0
}

// Whether a hit's length was watched at each of its ticks, and its threshold is the highest that
// the length had at any of them.
pub spec fn is_held(changes: [Change], hit: Hit) -> Bool {
  opaque

  length = hit.end - hit.start
  (every tick in hit.start..hit.end { 1 <= count_at(changes, length, tick) <= hit.threshold })
    and any tick in hit.start..hit.end { count_at(changes, length, tick) == hit.threshold }
}

pub spec fn is_watched(changes: [Change], length: Int, from: Int, to: Int) -> Bool {
  every tick in from..to { count_at(changes, length, tick) >= 1 }
}

// Whether a window that starts at `start` and ends after `tick` could still be a hit.
pub spec fn is_open(changes: [Change], start: Int, tick: Int) -> Bool {
  opaque

  any length: Int {
    start + length > tick and is_watched(changes, length, start, tick)
  }
}

// The earliest such start.
pub spec fn horizon(changes: [Change], tick: Int) -> Int {
  opaque

  claim 0 <= result <= max(0, tick)
  claim result >= tick or is_open(changes, result, tick)
  claim every start in 0..result { not is_open(changes, start, tick) }

  range_list(0, max(0, tick)).find_where(start => is_open(changes, start, tick)) else max(0, tick)
}

// Whether there's a threshold, and each is positive and has a length of its own.
pub spec fn is_set(thresholds: [Threshold]) -> Bool {
  thresholds.size > 0 and every at, threshold in thresholds {
    threshold.length >= 1
      and threshold.count >= 1
      and every earlier in 0..at { thresholds[earlier].length != threshold.length }
  }
}

// Whether two streams had the same thresholds at each tick before `now`.
pub spec fn agree_before(ours: [Change], theirs: [Change], now: Int) -> Bool {
  every length: Int {
    every tick in 0..now {
      count_at(ours, length, tick) == count_at(theirs, length, tick)
    }
  }
}

pub proof fn a_set_has_one_count_for_each_length(thresholds: [Threshold]) {
  require is_set(thresholds)
  claim every threshold in thresholds { count_for(thresholds, threshold.length) == threshold.count }
  claim every threshold: Threshold { thresholds.count_of(threshold) <= 1 }
}

pub proof fn a_change_leaves_the_past_alone(changes: [Change], change: Change) {
  claim agree_before(changes, changes + [change], change.tick)
  claim every tick: Int {
    in_force(changes + [change], tick)
      == if tick < change.tick { in_force(changes, tick) } else { change.thresholds[..] }
  }
}

pub proof fn later_changes_leave_the_past_alone(changes: [Change], later: [Change], now: Int) {
  require every change in later { change.tick >= now }
  claim agree_before(changes, changes + later, now)
  decreases later.size

  if later.last() is some(last) {
    rest = later[..later.size - 1]
    later_changes_leave_the_past_alone(changes, rest, now)
  }
}

pub proof fn only_the_past_matters(ours: [Change], theirs: [Change], now: Int) {
  require agree_before(ours, theirs, now), now >= 0
  claim every hit: Hit {
    if hit.end <= now { is_held(ours, hit) == is_held(theirs, hit) }
  }

  claim horizon(ours, now) == horizon(theirs, now)
}

pub proof fn the_horizon_never_goes_back(changes: [Change], earlier: Int, later: Int) {
  about horizon(changes, earlier), horizon(changes, later)
  claim if earlier <= later { horizon(changes, earlier) <= horizon(changes, later) }
}

pub proof fn no_later_hit_starts_before_the_horizon(changes: [Change], tick: Int, hit: Hit) {
  require is_held(changes, hit), hit.end > tick
  claim horizon(changes, tick) <= hit.start
}

pub proof fn starts_from_the_horizon_on_are_open(changes: [Change], tick: Int) {
  claim every start in horizon(changes, tick)..tick { is_open(changes, start, tick) }
}

// What holds a tick back is a window over it, whose length was watched there.
pub proof fn a_watched_length_holds_back(changes: [Change], start: Int, tick: Int) {
  require horizon(changes, tick) <= start < tick
  claim any threshold in in_force(changes, start) { start + threshold.length > tick }
}
