// What the tree's parts have to agree on, and why they go on agreeing.

part of tree

// The longest length on the levels below this one.
spec fn longest_below(levels: [Level], at: Int) -> Int {
  if 1 <= at <= levels.size { levels[at - 1].longest } else { 0 }
}

// Whether each level has just the thresholds from the level below's longest up to its own.
spec fn are_levels_of(levels: [Level], thresholds: [Threshold]) -> Bool {
  opaque

  every at, level in levels {
    level.has_lengths_above(longest_below(levels, at), thresholds)
      and level.longest <= longest_below(levels, levels.size)
  }
}

spec fn Level.has_lengths_above(self, below: Int, thresholds: [Threshold]) -> Bool {
  0 <= below < @longest
    and @shift == shift_for(@longest)
    and bands.are_nested(@bands)
    and @bands.size > 0
    and @bands[0].longest == @longest
    and (every band in @bands { band.longest <= @longest })
    and every threshold: Threshold {
      times = bands.times_listed(@bands, threshold)
      times
          == (if below < threshold.length <= @longest { thresholds.count_of(threshold) } else { 0 })
        and (times == 0 or shift_for(threshold.length) == @shift)
    }
}

// A stretch of a sorted list has all of its thresholds that are between two lengths.
proof fn stretch_has_its_lengths(
  sorted: [Threshold],
  from: Int,
  to: Int,
  below: Int,
  longest: Int,
) {
  require 0 <= from <= to <= sorted.size
  require every at, threshold in sorted {
    (from <= at < to) == (below < threshold.length <= longest)
  }

  claim every threshold: Threshold {
    sorted[from..to].count_of(threshold)
      == if below < threshold.length <= longest { sorted.count_of(threshold) } else { 0 }
  } by {
    prove sorted == sorted[..from] + sorted[from..to] + sorted[to..]
    count_of_positive(sorted[..from], threshold)
    count_of_positive(sorted[from..to], threshold)
    count_of_positive(sorted[to..], threshold)
  }
}
