import ../tests/model
import ../tests/sets { set_of }

type Length = Int where 1 <= it <= 6
type Count = Int where 1 <= it <= 4
type Ticks = Int where 0 <= it <= 3

// Each set comes some ticks after the one before, and watches most of the lengths.
fn changes_of(drawn: [(Ticks, List<(Length, Count)>)]) -> List<model.Change> {
  var changes = List<model.Change>(), tick = 0
  for (ticks, pairs) in drawn {
    tick += ticks
    thresholds =
      set_of(Map.of(pairs, ((length, count)) => (length, (Int(length), Int(count)))).values())
    changes.push(model.Change { tick, thresholds })
  }

  changes
}

test "a window is held to what the model says, whatever changes it spans" (
  drawn: List<(Ticks, List<(Length, Count)>)>,
) {
  (first, changes) = (set_of([(2, 2), (6, 3)]), changes_of(drawn))
  var schedule = Schedule(first)
  for at, change in changes {
    schedule.change(change.thresholds, change.tick)
    for threshold in change.thresholds {
      length = threshold.length
      for start in change.tick + 1 - length..change.tick + 2 {
        step = schedule.step_from(threshold, start)
        expect start <= step.start < step.end
        for later in start..min(step.end, change.tick + 3) {
          held = if later >= 0 {
            model.highest(first, changes[..=at], length, later, later + length)
          } else {
            none
          }

          expect held == if later >= step.start { step.count } else { none }
        }
      }
    }
  }
}

test "the horizon is the earliest start that could still be a hit's" (
  drawn: List<(Ticks, List<(Length, Count)>)>,
) {
  (first, changes) = (set_of([(2, 2), (6, 3)]), changes_of(drawn))
  var schedule = Schedule(first)
  for at, change in changes {
    schedule.change(change.thresholds, change.tick)
    for tick in change.tick..change.tick + 7 {
      starts = List.filled_by(tick + 1, start => start)
      expect starts.find_where(start => model.is_open(first, changes[..=at], start, tick))
        == schedule.horizon(tick)
    }
  }
}

test "the horizon only looks at the longest length, once that has been watched long enough" {
  thresholds = set_of(List.filled_by(50, at => (at + 1, 9)))
  var schedule = Schedule(thresholds[..20])
  schedule.change(thresholds, 100)
  expect schedule.reaches.map(reach => reach.length) == [50, 20]
  schedule.change(thresholds, 120)
  expect schedule.reaches.map(reach => reach.length) == [50]
}

test "changes that no window can span stop taking up memory" {
  var schedule = Schedule(set_of([(10, 9999)]))
  for now in 1..2000 {
    // The threshold that falls keeps making steps, and the other length is new each time.
    schedule.change(set_of([(10, 9999 - now), (1000 + now, 1)]), now)
    expect schedule.past.size <= 2 and schedule.past[10].size <= 20
  }
}

test "a threshold that stays, rises or lasts for no tick adds no step" {
  var schedule = Schedule(set_of([(1 << 40, 1)]))
  for now in 1..100 {
    schedule.change(set_of([(1 << 40, 1000)]), now)
    schedule.change(set_of([(1 << 40, 1 + now / 2)]), now)
    expect schedule.past[1 << 40] == [Step { start: 0, end: now, count: 1 + (now - 1) / 2 }]
  }
}
