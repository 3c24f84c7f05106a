// What the schedule's steps and reaches say about the sets that were given.

part of schedule

// Whether these are in force from `began` on, and something was watched at each tick from 0.
spec fn is_last_of(given: [Change], thresholds: [Threshold], began: Int) -> Bool {
  every tick: Int {
    (tick < began or in_force(given, tick) == thresholds)
      and (tick < 0 or any threshold in in_force(given, tick) { threshold.length >= 1 })
  }
}

proof fn last_set_has_the_counts(given: [Change], thresholds: [Threshold], began: Int) {
  require is_last_of(given, thresholds, began)
  claim every length: Int {
    every tick: Int {
      tick < began or count_at(given, length, tick) == count_for(thresholds, length)
    }
  }
}

spec fn steps_of(past: Map<Int, List<Step>>, length: Int) -> [Step] {
  if past.get(length) is some(steps) { steps } else { [] }
}

spec fn is_past_of(past: Map<Int, List<Step>>, given: [Change], now: Int) -> Bool {
  every length: Int { are_steps_of(steps_of(past, length), given, length, now) }
}

// Whether the steps go down without a gap to `now`, and each has the highest threshold from its
// starts on. A window that starts before the first has ended, or has a tick that wasn't watched.
spec fn are_steps_of(steps: [Step], given: [Change], length: Int, now: Int) -> Bool {
  opaque

  first = start_of(steps, 0, now)
  (first <= max(0, now + 1 - length) or count_at(given, length, first - 1) < 1)
    and every at, step in steps {
      0 <= step.start < step.end <= now
        and step.end == start_of(steps, at + 1, now)
        and count_at(given, length, step.end - 1) == step.count
        and (every tick in step.start..now { 1 <= count_at(given, length, tick) <= step.count })
        and every earlier in 0..at {
          steps[earlier].end <= step.start and steps[earlier].count > step.count
        }
    }
}

spec fn start_of(steps: [Step], at: Int, now: Int) -> Int {
  if 0 <= at < steps.size { steps[at].start } else { now }
}

proof fn past_outlasts_a_change(
  past: Map<Int, List<Step>>,
  before: [Change],
  after: [Change],
  now: Int,
) {
  require is_past_of(past, before, now), changes.agree_before(before, after, now)
  claim is_past_of(past, after, now)
}

// Whether a window of this length that starts at `since` has the tick `began`, and was watched up
// to there.
spec fn Reach.is_live(self, given: [Change], began: Int) -> Bool {
  0 <= @since <= began < @since + @length and is_watched(given, @length, @since, began + 1)
}

spec fn are_reaches_of(reaches: [Reach], given: [Change], began: Int) -> Bool {
  opaque

  (every reach in reaches { reach.is_live(given, began) }) and every other: Reach {
    if other.is_live(given, began) {
      any reach in reaches { reach.covers(other) }
    }
  }
}

spec fn Reach.start_after(self, tick: Int) -> Int { max(@since, tick + 1 - @length) }

proof fn steps_give_the_reach(steps: [Step], given: [Change], began: Int, reach: Reach) {
  require are_steps_of(steps, given, reach.length, began), began >= 0, reach.length >= 1
  require count_at(given, reach.length, began) >= 1
  require reach.since == max(start_of(steps, 0, began), began + 1 - reach.length)
  claim reach.is_live(given, began)
  claim every other: Reach {
    if other.is_live(given, began) and other.length == reach.length { reach.covers(other) }
  }
}

proof fn Schedule.reaches_give_the_horizon(self, tick: Int, earliest: Int) {
  require @began < tick <= Int.max_value(), earliest <= tick
  require every reach in @reaches { earliest <= reach.start_after(tick) }
  require earliest == tick or any reach in @reaches { earliest == reach.start_after(tick) }
  claim earliest == changes.horizon(@given, tick)

  last_set_has_the_counts(@given, @thresholds, @began)
  prove every reach in @reaches { reach.is_live(@given, @began) }
  prove every reach in @reaches { changes.is_open(@given, reach.start_after(tick), tick) } by {
    prove is_watched(@given, reach.length, reach.start_after(tick), tick)
  }

  start = changes.horizon(@given, tick)
  prove every length: Int {
    if start < tick < start + length and is_watched(@given, length, start, tick) {
      earliest <= start
    }
  } by {
    other = Reach { length, since: min(start, @began) }
    prove count_at(@given, length, tick - 1) >= 1
    prove other.is_live(@given, @began)
    prove any reach in @reaches { reach.covers(other) }
  }
}

// Whether the windows of a length that start in the step are held to its count, and those from
// `start` up to there can't be hits.
spec fn Step.is_first_from(self, start: Int, length: Int, given: [Change]) -> Bool {
  changes.horizon(given, start + length - 1) <= @start and every hit: Hit {
    if hit.end - hit.start == length and start <= hit.start < @end {
      is_held(given, hit) == (hit.start >= @start and hit.threshold == @count)
    }
  }
}

// No tick from the step's start on is above its count, and each of its windows has a tick at that
// count: either the step's last, or its own.
proof fn step_is_first(step: Step, start: Int, length: Int, given: [Change]) {
  require 1 <= length <= Int.max_value(),
    start + length <= Int.max_value(),
    max(0, start) <= step.start
  require every tick: Int {
    if tick >= step.start { 1 <= count_at(given, length, tick) <= step.count }
  }

  require (count_at(given, length, step.end - 1) == step.count and step.end <= start + length)
    or every tick: Int {
      if tick >= start + length - 1 { count_at(given, length, tick) == step.count }
    }

  require max(0, start) == step.start
    or (step.start < start + length and count_at(given, length, step.start - 1) < 1)
  claim step.is_first_from(start, length, given)

  prove every hit: Hit {
    if hit.end - hit.start == length and start <= hit.start < step.end {
      is_held(given, hit) == (hit.start >= step.start and hit.threshold == step.count)
    }
  }
}
