// The thresholds that are in force, and what the earlier sets still mean for the windows that span
// a change.
//
// A window is held to the highest threshold that its length had at any of its ticks. The earlier it
// starts, the higher that can be, so a length's past is a flight of steps that only go down:
//
//     its threshold at each tick        5 5 9 9 4 4 6 6 | 3 3 3
//     for a window that starts there    9 9 9 9 6 6 6 6 | 3 3 3
//
// The set in force only joins the steps when it's replaced, and only if a tick has seen it.

import ./hit { Threshold }

// The windows of some length that start in `start..end` are held to `count`.
pub data Step { start: Int, end: Int, count: Int }

// The windows of one length that end after the last change start at `since` or later.
data Reach { length: Int, since: Int }

pub type Schedule {
  pub readonly thresholds: List<Threshold>,
  // The first tick that they apply to.
  pub readonly began: Int = 0,
  // The steps up to `began`, for each length that was watched at the tick before it.
  past: Map<Int, List<Step>> = Map(),
  // The horizon at `began`. The new set has no say in it, since that may yet be replaced unseen.
  first_horizon: Int = 0,
  // The lengths in force that may reach furthest back. Unless a longer one has just been added,
  // that's only the longest.
  reaches: List<Reach>,
}

pub fn Schedule.new(thresholds: [Threshold]) -> Schedule {
  Schedule { thresholds, reaches: reaches_of(thresholds, Map(), 0) }
}

// Replaces the thresholds from the tick `now` on.
pub fn Schedule.change(edit self, thresholds: [Threshold], now: Int) {
  require now >= @began

  @first_horizon = @horizon(now)
  if now > @began {
    @past = extended(replace(edit @past, Map()), @thresholds, @began, now)
  }

  (@thresholds, @began) = (thresholds, now)
  @reaches = reaches_of(thresholds, @past, now)
}

// Adds a set that was in force for the ticks `from..to`, and forgets the lengths that it lacks.
fn extended(
  take past: Map<Int, List<Step>>,
  thresholds: [Threshold],
  from: Int,
  to: Int,
) -> Map<Int, List<Step>> {
  var kept = Map<Int, List<Step>>()
  kept.reserve(thresholds.size)
  for threshold in thresholds {
    var steps: List<Step> = past.swap_remove(threshold.length) else []
    add_step(edit steps, Step { start: from, end: to, count: threshold.count })
    forget_before(edit steps, to + 1 - threshold.length)
    kept.put(threshold.length, steps)
  }

  kept
}

// The new step takes over the starts of those that are no higher.
fn add_step(edit steps: List<Step>, step: Step) {
  higher = steps.partition_point(earlier => earlier.count > step.count)
  start = steps.get(higher)?.start else step.start
  steps.truncate(higher)
  steps.push(Step { ..step, start })
}

// Steps are only dropped once they're over half of the list, so that moving the rest costs a
// constant amount for each change.
fn forget_before(edit steps: List<Step>, tick: Int) {
  stale = steps.partition_point(step => step.end <= tick)
  if stale * 2 > steps.size { steps.remove_range(0, stale) }
}

fn reaches_of(thresholds: [Threshold], past: Map<Int, List<Step>>, began: Int) -> List<Reach> {
  var reaches = List<Reach>()
  for threshold in thresholds {
    length = threshold.length
    watched_since = past.get(length)?.first()?.start else began
    reach = Reach { length, since: max(watched_since, began + 1 - length) }
    if reaches.any(other => other.covers(reach)) { continue }
    reaches.retain(other => not reach.covers(other))
    reaches.push(reach)
  }

  reaches
}

// Whether this one always reaches at least as far back.
fn Reach.covers(self, other: Reach) -> Bool { @length >= other.length and @since <= other.since }

// The earliest start of a window that ends after `tick` and could be a hit, whatever comes next.
pub fn Schedule.horizon(self, tick: Int) -> Int {
  if tick == @began { return @first_horizon }
  var earliest = tick
  for reach in @reaches {
    earliest = min(earliest, max(reach.since, tick + 1 - reach.length))
  }

  earliest
}

// The first step from `start` on, for the windows that end under one of the thresholds in force.
// It starts later if the length wasn't watched yet.
pub inline fn Schedule.step_from(self, threshold: Threshold, start: Int) -> Step {
  if start < @began and @past_step_from(threshold.length, start) is some(step) {
    return Step {
      start: max(start, step.start),
      end: step.end,
      count: max(step.count, threshold.count),
    }
  }

  Step { start: max(start, @began), end: Int.max_value(), count: threshold.count }
}

fn Schedule.past_step_from(self, length: Int, start: Int) -> Step? {
  steps = try @past.get(length)
  steps.get(steps.partition_point(step => step.end <= start))
}
