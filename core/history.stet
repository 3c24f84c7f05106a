// The recent part of a stream, kept as running totals so that any window's total is one
// subtraction.

// `running[i]` is the number of events before tick `oldest + i`.
pub type History { pub readonly oldest: Int, running: List<i128> }

pub fn History.new() -> History { History { oldest: 0, running: [0] } }

// The number of ticks so far, including those that have been forgotten.
pub fn History.now(self) -> Int { @oldest + @running.size - 1 }

pub fn History.extend(edit self, counts: [Int]) {
  var total = @running[@running.size - 1]
  for count in counts {
    total += count
    @running.push(total)
  }
}

// The number of events from tick `start` up to but not including tick `end`.
pub fn History.total(self, start: Int, end: Int) -> i128 {
  @running[end - @oldest] - @running[start - @oldest]
}

// Allows the ticks before `tick` to be forgotten. They're only dropped once they're half of the
// list, so that moving the rest costs a constant amount for each tick.
pub fn History.release_before(edit self, tick: Int) {
  stale = tick - @oldest
  if stale * 2 < @running.size { return }
  @running.remove_range(0, stale)
  @oldest = tick
}
