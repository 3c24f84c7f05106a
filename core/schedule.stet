// The thresholds that are in force, and what the earlier sets still mean for the windows that span
// a change.
//
// A window is held to the highest threshold that its length had at any of its ticks. The earlier it
// starts, the higher that can be, so a length's past is a flight of steps that only go down:
//
//     its threshold at each tick        5 5 9 9 4 4 6 6 | 3 3 3
//     for a window that starts there    9 9 9 9 6 6 6 6 | 3 3 3
//
// The set in force only joins the steps when it's replaced, and only if a tick has seen it.

part schedule_lemmas

import ./changes { Change, count_at, count_for, in_force, is_held, is_set, is_watched }
import ./hit { Hit, Threshold }

// The windows of some length that start in `start..end` are held to `count`.
pub data Step { start: Int, end: Int, count: Int }

// The windows of one length that end after the last change start at `since` or later.
data Reach { length: Int, since: Int }

pub type Schedule {
  pub readonly thresholds: List<Threshold>,
  // The first tick that they apply to.
  pub readonly began: Int = 0,
  // The steps up to `began`, for each length that was watched at the tick before it.
  past: Map<Int, List<Step>> = Map(),
  // The horizon at `began`. The new set has no say in it, since that may yet be replaced unseen.
  first_horizon: Int = 0,
  // The lengths in force that may reach furthest back, longest first. Unless a longer one has just
  // been added, there's only one.
  reaches: List<Reach>,
  // Every set that was ever given.
  pub readonly given: ProofOnly<List<Change>>,
}
  claim is_set(@thresholds) and @began >= 0 and is_last_of(@given, @thresholds, @began)
  claim is_past_of(@past, @given, @began)
  claim @first_horizon == changes.horizon(@given, @began)
  claim are_reaches_of(@reaches, @given, @began)

pub fn Schedule.new(thresholds: [Threshold]) -> Schedule {
  proved require is_set(thresholds)
  claim result.given == [Change { tick: 0, thresholds }]
  claim result.thresholds == thresholds and result.began == 0

  given: ProofOnly<List<Change>> = proof_only([Change { tick: 0, thresholds }])
  Schedule { thresholds, reaches: reaches_of(thresholds, Map(), 0, given), given }
}

// Replaces the thresholds from the tick `now` on.
pub fn Schedule.change(edit self, thresholds: [Threshold], now: Int) {
  require now >= @began
  proved require is_set(thresholds)
  claim @given == old @given + [Change { tick: now, thresholds }]
  claim @thresholds == thresholds and @began == now

  @first_horizon = @horizon(now)
  if now > @began {
    @past = extended(replace(edit @past, Map()), @thresholds, @began, now, @given)
  }

  spec change = Change { tick: now, thresholds }
  spec given = @given + [change]
  proof changes.a_change_leaves_the_past_alone(@given, change)
  proof changes.only_the_past_matters(@given, given, now)
  proof past_outlasts_a_change(@past, @given, given, now)
  @given = proof_only(given)
  (@thresholds, @began) = (thresholds, now)
  @reaches = reaches_of(thresholds, @past, now, @given)
}

// Adds a set that was in force for the ticks `from..to`, and forgets the lengths that it lacks.
fn extended(
  take past: Map<Int, List<Step>>,
  thresholds: [Threshold],
  from: Int,
  to: Int,
  given: ProofOnly<List<Change>>,
) -> Map<Int, List<Step>> {
  proved require is_set(thresholds) and 0 <= from < to and is_last_of(given, thresholds, from)
  proved require is_past_of(past, given, from)
  claim is_past_of(result, given, to)

  proof changes.a_set_has_one_count_for_each_length(thresholds)
  proof last_set_has_the_counts(given, thresholds, from)
  var kept = Map<Int, List<Step>>()
  kept.reserve(thresholds.size)
  for at, threshold in thresholds {
    invariant every length: Int {
      kept.has(length) == any earlier in 0..at { thresholds[earlier].length == length }
    }

    invariant every length: Int {
      if kept.has(length) {
        are_steps_of(steps_of(kept, length), given, length, to)
      } else {
        are_steps_of(steps_of(past, length), given, length, from)
      }
    }

    var steps: List<Step> = past.swap_remove(threshold.length) else []
    add_step(edit steps, threshold, from, to, given)
    forget_steps(edit steps, threshold.length, to, given)
    kept.put(threshold.length, steps)
  }

  kept
}

// The new step takes over the starts of those that are no higher.
fn add_step(
  edit steps: List<Step>,
  threshold: Threshold,
  from: Int,
  to: Int,
  _given: ProofOnly<List<Change>>,
) {
  proved require are_steps_of(steps, _given, threshold.length, from) and 0 <= from < to
  proved require every tick in from..to {
    count_at(_given, threshold.length, tick) == threshold.count >= 1
  }

  claim are_steps_of(steps, _given, threshold.length, to)

  higher = steps.partition_point(earlier => earlier.count > threshold.count)
  start = steps.get(higher)?.start else from
  steps.truncate(higher)
  steps.push(Step { start, end: to, count: threshold.count })
}

// Drops the steps whose windows have all ended, but only once they're over half of the list, so
// that moving the rest costs a constant amount for each change.
fn forget_steps(edit steps: List<Step>, length: Int, now: Int, _given: ProofOnly<List<Change>>) {
  proved require are_steps_of(steps, _given, length, now)
  claim are_steps_of(steps, _given, length, now)

  stale = steps.partition_point(step => step.end <= now + 1 - length)
  if stale * 2 > steps.size { steps.remove_range(0, stale) }
}

fn reaches_of(
  thresholds: [Threshold],
  past: Map<Int, List<Step>>,
  began: Int,
  _given: ProofOnly<List<Change>>,
) -> List<Reach> {
  proved require is_set(thresholds) and began >= 0 and is_last_of(_given, thresholds, began)
  proved require is_past_of(past, _given, began)
  claim are_reaches_of(result, _given, began)

  proof changes.a_set_has_one_count_for_each_length(thresholds)
  proof last_set_has_the_counts(_given, thresholds, began)
  by_length = thresholds.sorted_by(threshold => threshold.length)
  var reaches = List<Reach>()
  for at, threshold in reverse by_length {
    invariant every reach in reaches { reach.is_live(_given, began) }
    invariant every other: Reach {
      if other.is_live(_given, began)
          and (any done in at..by_length.size { by_length[done].length == other.length }) {
        any reach in reaches { reach.covers(other) }
      }
    }

    length = threshold.length
    watched_since = past.get(length)?.first()?.start else began
    reach = Reach { length, since: max(watched_since, began + 1 - length) }
    proof steps_give_the_reach(steps_of(past, length), _given, began, reach)
    if reaches.last() is some(longer) and longer.covers(reach) { continue }
    reaches.push(reach)
  }

  reaches
}

// Whether this one always reaches at least as far back.
fn Reach.covers(self, other: Reach) -> Bool { @length >= other.length and @since <= other.since }

fn Reach.first_start(self, tick: Int) -> Int { max(@since, tick + 1 - @length) }

// The earliest start of a window that ends after `tick` and could be a hit, whatever comes next.
pub fn Schedule.horizon(self, tick: Int) -> Int {
  proved require tick >= @began
  claim result == changes.horizon(@given, tick)

  if tick == @began { return @first_horizon }

  // There's nearly always one reach. This code is inlined into a caller's loop of pushes, which is
  // some 7% quicker if that case needs no loop of its own.
  var earliest = tick
  if @reaches is [only] {
    earliest = min(tick, only.first_start(tick))
  } else {
    for reach in @reaches { earliest = min(earliest, reach.first_start(tick)) }
  }

  proof @reaches_give_the_horizon(tick, earliest)
  earliest
}

// The first step from `start` on, for the windows that end under one of the thresholds in force.
// It starts later if the length wasn't watched yet.
pub inline fn Schedule.step_from(self, threshold: Threshold, start: Int) -> Step {
  proved require @thresholds.has(threshold) and @began < start + threshold.length <= Int.max_value()
  claim max(0, start) <= result.start <= result.end and start < result.end and result.count >= 1
  claim changes.horizon(@given, start + threshold.length - 1) <= result.start
  claim every hit: Hit {
    if hit.end - hit.start == threshold.length and start <= hit.start < result.end {
      (@rule_for(hit) == threshold) == (hit.start >= result.start and hit.threshold == result.count)
    }
  }

  proof changes.a_set_has_one_count_for_each_length(@thresholds)
  if start < @began and @past_step_from(threshold.length, start) is some(past) {
    step = Step {
      start: max(start, past.start),
      end: past.end,
      count: max(past.count, threshold.count),
    }

    proof step_is_first(step, start, threshold.length, @given)
    return step
  }

  step = Step { start: max(start, @began), end: Int.max_value(), count: threshold.count }
  proof step_is_first(step, start, threshold.length, @given)
  step
}

fn Schedule.past_step_from(self, length: Int, start: Int) -> Step? {
  proved require start < @began < start + length
  claim if result is some(step) {
    0 <= step.start < step.end <= @began
      and start < step.end
      and count_at(@given, length, step.end - 1) == step.count
      and (every tick in step.start..@began { 1 <= count_at(@given, length, tick) <= step.count })
      and (step.start <= max(0, start) or count_at(@given, length, step.start - 1) < 1)
  } else {
    @began == 0 or count_at(@given, length, @began - 1) < 1
  }

  prove are_steps_of(steps_of(@past, length), @given, length, @began)
  steps = try @past.get(length)
  steps.get(steps.partition_point(step => step.end <= start))
}

// The claims above are written in these terms.

// The threshold in force for a hit's length, if the hit ends under it and is held as it should be.
// For any other hit, the count is 0.
pub spec fn Schedule.rule_for(self, hit: Hit) -> Threshold {
  opaque

  claim result.length == hit.end - hit.start and result.count <= hit.threshold by {
    last_set_has_the_counts(@given, @thresholds, @began)
  }

  length = hit.end - hit.start
  count = if hit.end > @began and is_held(@given, hit) { count_for(@thresholds, length) } else { 0 }
  Threshold { length, count }
}

pub proof fn Schedule.each_held_hit_has_one_rule(self) {
  claim every hit: Hit {
    @thresholds.count_of(@rule_for(hit)) == Int(hit.end > @began and is_held(@given, hit))
  }

  changes.a_set_has_one_count_for_each_length(@thresholds)
  last_set_has_the_counts(@given, @thresholds, @began)
}

pub proof fn Schedule.later_windows_have_one_threshold(self, threshold: Threshold, start: Int) {
  require @thresholds.has(threshold), @began <= start, start + threshold.length <= Int.max_value()
  claim changes.horizon(@given, start + threshold.length - 1) <= start
  claim every hit: Hit {
    if hit.start >= start { (@rule_for(hit) == threshold) == (hit.rule() == threshold) }
  }

  step_is_first(
    Step { start, end: Int.max_value(), count: threshold.count },
    start,
    threshold.length,
    @given,
  )
}

// Once a tick has seen the set in force, only its lengths can reach back.
pub proof fn Schedule.open_windows_have_a_length_in_force(self, tick: Int) {
  require @began < tick <= Int.max_value()
  claim any threshold in @thresholds { changes.horizon(@given, tick) + threshold.length > tick }

  // This only covers the ticks that fit in 64 bits.
  last_set_has_the_counts(@given, @thresholds, @began)
  start = changes.horizon(@given, tick)

  // A window that's still open was watched at the last tick.
  prove every length: Int {
    if start < tick and is_watched(@given, length, start, tick) {
      any threshold in @thresholds { threshold.length == length }
    }
  } by {
    prove count_at(@given, length, tick - 1) >= 1
  }
}
