// Thresholds, the windows that reach them, and how those windows rank.

// A window of `length` ticks is a hit if it holds at least `count` events.
pub data Threshold { length: Int, count: Int }

// A window whose total reached its threshold. It covers the ticks from `start` up to but not
// including `end`, and the first tick of a stream is 0. The total is an i128 so that no run of
// counts can overflow it.
pub data Hit { start: Int, end: Int, total: i128, threshold: Int }
  where 0 <= start < end and 1 <= threshold <= total

pub fn Hit.length(self) -> Int { @end - @start }

// How many times over the window reached its threshold. This is rounded, so it isn't used to rank
// hits.
pub fn Hit.ratio(self) -> F64 { F64(@total) / F64(@threshold) }

// Whether `a` makes a better peak than `b`. The greater ratio wins, then the earlier start, and
// then the shorter window, so that a peak doesn't depend on the order in which hits are found.
pub fn outranks(a: Hit, b: Hit) -> Bool {
  claim result == is_better_peak(a, b)

  order = compare_ratios(a, b)
  if order == 0 { (a.start, a.end) < (b.start, b.end) } else { order > 0 }
}

// Returns a number with the sign of a's ratio minus b's.
fn compare_ratios(a: Hit, b: Hit) -> i128 {
  spec gap = a.total * b.threshold - b.total * a.threshold
  claim (result > 0) == (gap > 0) and (result == 0) == (gap == 0)

  if a.total <= Int.max_value() and b.total <= Int.max_value() {
    return a.total * b.threshold - b.total * a.threshold
  }

  // Those products could overflow, so compare the whole parts, and then what's left over.
  whole_gap = a.total / a.threshold - b.total / b.threshold
  rest_gap = (a.total % a.threshold) * b.threshold - (b.total % b.threshold) * a.threshold
  spec scale = a.threshold * b.threshold
  prove gap == whole_gap * scale + rest_gap  // The two gaps make up the exact one.
  prove -scale < rest_gap < scale            // So what's left over can't outweigh a whole part.
  if whole_gap != 0 { whole_gap } else { rest_gap }
}

pub spec fn is_better_peak(a: Hit, b: Hit) -> Bool {
  gap = a.total * b.threshold - b.total * a.threshold
  gap > 0 or (gap == 0 and (a.start < b.start or (a.start == b.start and a.end < b.end)))
}

// Whether a hit is a window of this stream, and has its true total.
pub spec fn Hit.occurs_in(self, counts: [Int]) -> Bool {
  @end <= counts.size and @total == counts[@start..@end].sum()
}

// The threshold that a hit says it reached.
pub spec fn Hit.rule(self) -> Threshold { Threshold { length: @end - @start, count: @threshold } }
