// Thresholds, the windows that reach them, and how those windows rank.

// A window of `length` ticks is a hit if it holds at least `count` events.
pub data Threshold { length: Int, count: Int }

// A window whose total reached its threshold. It covers the ticks from `start` up to but not
// including `end`, and the first tick of a stream is 0. The total is an i128 so that no run of
// counts can overflow it.
pub data Hit { start: Int, end: Int, total: i128, threshold: Int }
  where 0 <= start < end and 1 <= threshold <= total

pub fn Hit.length(self) -> Int { @end - @start }

// How many times over the window reached its threshold. This is rounded, so it isn't used to rank
// hits.
pub fn Hit.ratio(self) -> F64 { F64(@total) / F64(@threshold) }

// Whether `a` makes a better peak than `b`. The greater ratio wins, then the earlier start, and
// then the shorter window, so that a peak doesn't depend on the order in which hits are found.
pub fn outranks(a: Hit, b: Hit) -> Bool {
  order = compare_ratios(a, b)
  if order == 0 { (a.start, a.end) < (b.start, b.end) } else { order > 0 }
}

// Returns a number with the sign of a's ratio minus b's.
fn compare_ratios(a: Hit, b: Hit) -> i128 {
  if a.total <= Int.max_value() and b.total <= Int.max_value() {
    return a.total * b.threshold - b.total * a.threshold
  }

  // Those products could overflow, so compare the whole parts, and then what's left over.
  whole_gap = a.total / a.threshold - b.total / b.threshold
  if whole_gap != 0 { return whole_gap }
  (a.total % a.threshold) * b.threshold - (b.total % b.threshold) * a.threshold
}
