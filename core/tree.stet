// The shifted aggregation tree, which decides where a close look is needed.
//
// Each level has nodes twice the size of the level below. A node is the total of `size` ticks, and
// a new one ends every `shift` ticks, so neighbors overlap. With a size of 8 and a shift of 2:
//
//     ticks   0 1 2 3 4 5 6 7 8 9 10 11
//     nodes   [-------------]
//                 [-------------]
//                     [---------------]
//
// A window of up to `size - shift + 1` ticks lies inside the first node that reaches its end. No
// count is negative, so a node that's below a threshold rules out all such windows at once.

import ./history { History }
import ./hit { Hit, Threshold }
import ./search

// How many of a level's nodes cover each tick. More of them fit the windows more closely, and
// report hits sooner, but each costs a check.
const overlap = 4

// Large nodes are shifted by no more than this, which bounds how late a hit is reported and how
// many hits one node can hold.
pub const max_shift = 256

// No list could hold the history of a longer window.
pub const max_length = 1 << 47

type Level {
  shift: Int,
  // The lengths for which this level's nodes are the smallest that will do, lowest count first.
  thresholds: List<Threshold>,
  longest: Int,
  // Every window that ends at or before this has been reported or ruled out.
  checked: Int = 0,
}

pub type Tree { history: History, levels: List<Level> }

pub fn Tree.new(thresholds: [Threshold]) -> Tree {
  require every threshold in thresholds {
    1 <= threshold.length <= max_length and threshold.count >= 1
  }

  var levels = List<Level>(), size = 1, covered = 0
  while covered < max_length {
    shift = (size / overlap).clamp(1, max_shift)
    covers = size - shift + 1
    own = thresholds.filter(threshold => covered < threshold.length <= covers)
    if own.max_by(threshold => threshold.length) is some(longest) {
      by_count = own.sorted_by(threshold => threshold.count)
      levels.push(Level { shift, thresholds: by_count, longest: longest.length })
    }

    covered = covers
    size *= 2
  }

  Tree { history: History(), levels }
}

pub fn Tree.now(self) -> Int { @history.now() }

// No hit that's still to be reported starts before this tick.
pub fn Tree.horizon(self) -> Int {
  var earliest = @now()
  for level in @levels { earliest = min(earliest, level.next_start()) }
  earliest
}

// Appends some ticks, and adds the hits from each node that they complete.
pub fn Tree.extend(edit self, counts: [Int], edit hits: List<Hit>) {
  @history.release_before(@horizon())
  @history.extend(counts)
  now = @now()
  for edit level in @levels {
    while now - level.checked >= level.shift {
      level.check_node(@history, level.checked + level.shift, edit hits)
    }
  }
}

// Adds the hits from the nodes that aren't complete yet. The next nodes are shifted from here.
pub fn Tree.flush(edit self, edit hits: List<Hit>) {
  now = @now()
  for edit level in @levels { level.check_node(@history, now, edit hits) }
}

// Where the next node starts. It leaves out any ticks that even the longest window doesn't reach.
fn Level.next_start(self) -> Int { max(0, @checked - @longest + 1) }

// Adds the hits among the unchecked windows that end at or before `end`.
inline fn Level.check_node(edit self, history: History, end: Int, edit hits: List<Hit>) {
  node_total = history.total(@next_start(), end)
  for threshold in @thresholds {
    if node_total < threshold.count { break }
    first_end = max(@checked + 1, threshold.length)
    if first_end <= end {
      search.find_hits(history, threshold, first_end, end, edit hits)
    }
  }

  @checked = end
}
