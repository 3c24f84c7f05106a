// The levels of the shifted aggregation tree, and which lengths each one checks.
//
// Each level has nodes twice the size of the level below. A node is the total of `size` ticks, and
// a new one ends every `shift` ticks, so neighbors overlap. With a size of 8 and a shift of 2:
//
//     ticks   0 1 2 3 4 5 6 7 8 9 10 11
//     nodes   [-------------]
//                 [-------------]
//                     [---------------]
//
// A window of up to `size - shift + 1` ticks lies inside the first node that reaches its end. No
// count is negative, so a node that's below a threshold rules out all such windows at once.

import ./bands { Band }
import ./hit { Threshold }
import ./shifts { is_shift, shift_for }

// How many of a level's nodes cover each tick. More of them fit the windows more closely, and
// report hits sooner, but each costs a check.
const overlap = 4

// Large nodes are shifted by no more than this, which bounds how late a hit is reported.
pub const max_shift = 256

// The history of a longer window would take petabytes. The limit keeps node sizes inside an Int.
pub const max_length = 1 << 47

// A shift is a power of two.
pub type Shift = Int where 1 <= it <= max_shift

pub data Level {
  shift: Shift,
  // The lengths for which this level's nodes are the smallest that will do.
  bands: List<Band>,
  longest: Int,
}

// The levels that have a length to check, from the lowest up.
pub fn levels_of(thresholds: [Threshold]) -> List<Level> {
  require every threshold in thresholds {
    1 <= threshold.length <= max_length and threshold.count >= 1
  }

  proved require thresholds.size > 0
  claim are_levels_of(result, thresholds) and result.size > 0
  claim every threshold in thresholds { threshold.length <= longest_below(result, result.size) }

  by_length = thresholds.sorted_by(threshold => threshold.length)
  var levels = List<Level>(), size = 1, placed: Size = 0
  while placed < by_length.size {
    spec below = longest_below(levels, levels.size)

    invariant is_node_size(size) and 0 <= below * 2 <= size

    // The levels so far have just the lengths that have been placed.
    invariant placed <= by_length.size and are_levels_of(levels, thresholds)
    invariant every at, threshold in by_length {
      (at < placed) == (threshold.length <= below)
        and (at < placed or shift_for(threshold.length) >= min(size / overlap, max_shift))
    }

    shift = (size / overlap).clamp(1, max_shift)
    covered = by_length.partition_point(threshold => threshold.length <= size - shift + 1)
    if covered > placed {
      own = by_length[placed..covered]
      level = Level { shift, longest: own[own.size - 1].length, bands: bands.of(own) }
      proof slice_has_its_lengths(
        by_length,
        placed,
        covered,
        longest_below(levels, levels.size),
        level.longest,
      )
      prove level.has_lengths_above(longest_below(levels, levels.size), thresholds)
      levels.push(level)
    }

    placed = covered
    size *= 2
  }

  levels
}

// The claims above are written in these terms.

// The longest length on the levels below this one.
pub spec fn longest_below(levels: [Level], at: Int) -> Int {
  if 1 <= at <= levels.size { levels[at - 1].longest } else { 0 }
}

// Whether each level has just the thresholds from the level below's longest up to its own.
pub spec fn are_levels_of(levels: [Level], thresholds: [Threshold]) -> Bool {
  opaque

  every at, level in levels {
    level.has_lengths_above(longest_below(levels, at), thresholds)
      and level.longest <= longest_below(levels, levels.size)
  }
}

pub spec fn Level.has_lengths_above(self, below: Int, thresholds: [Threshold]) -> Bool {
  0 <= below < @longest
    and @shift == shift_for(@longest)
    and bands.are_nested(@bands)
    and @bands.size > 0
    and @bands[0].longest == @longest
    and (every band in @bands { band.longest <= @longest })
    and every threshold: Threshold {
      times = bands.times_listed(@bands, threshold)
      times
          == (if below < threshold.length <= @longest { thresholds.count_of(threshold) } else { 0 })
        and (times == 0 or shift_for(threshold.length) == @shift)
    }
}

// Sizes double from 1. The proof needs a size's exact value only until its shift is the greatest,
// at `overlap * max_shift`. The powers of two below that are the shifts, and one more.
spec fn is_node_size(size: Int) -> Bool {
  is_shift(size) or size == 2 * max_shift or size >= overlap * max_shift
}

// A slice of a sorted list has all of its thresholds that are between two lengths.
proof fn slice_has_its_lengths(sorted: [Threshold], from: Int, to: Int, below: Int, longest: Int) {
  require 0 <= from <= to <= sorted.size
  require every at, threshold in sorted {
    (from <= at < to) == (below < threshold.length <= longest)
  }

  claim every threshold: Threshold {
    sorted[from..to].count_of(threshold)
      == if below < threshold.length <= longest { sorted.count_of(threshold) } else { 0 }
  }
}
