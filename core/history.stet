// The recent part of a stream, kept as running totals so that any window's total is one
// subtraction.

pub type History {
  pub readonly oldest: Int,
  running: List<i128>,
  // The whole stream, including what has been forgotten.
  pub readonly counts: ProofOnly<List<Int>>,
}
  claim @oldest >= 0 and @running.size >= 1 and @counts.size == @oldest + @running.size - 1
  claim @counts.size < Int.max_value()
  claim every count in @counts { count >= 0 }
  claim every at, total in @running { total == @counts[..@oldest + at].sum() }

pub fn History.new() -> History {
  claim result.oldest == 0 and result.counts.size == 0

  History { oldest: 0, running: [0], counts: proof_only([]) }
}

// The number of ticks so far, including those that have been forgotten.
pub fn History.now(self) -> Int { @oldest + @running.size - 1 }

pub fn History.extend(edit self, counts: [Int]) {
  require every count in counts { count >= 0 }
  require @now() + counts.size < Int.max_value()
  claim @counts == old @counts + counts and @oldest == old @oldest

  var total = @running[@running.size - 1]
  for count in counts {
    total += count
    @running.push(total)
    @counts = proof_only(@counts + [count])
  }
}

// The number of events from tick `start` up to but not including tick `end`.
pub fn History.total(self, start: Int, end: Int) -> i128 {
  require @oldest <= start <= end <= @now()
  claim result == @counts[start..end].sum()

  @running[end - @oldest] - @running[start - @oldest]
}

// Allows the ticks before `tick` to be forgotten. They're only dropped once they're half of the
// list, so that moving the rest costs a constant amount for each tick.
pub fn History.release_before(edit self, tick: Int) {
  require tick <= @now()
  claim @counts == old @counts and @oldest <= max(tick, old @oldest)

  stale = tick - @oldest
  if stale * 2 < @running.size { return }
  @running.remove_range(0, stale)
  @oldest = tick
}
