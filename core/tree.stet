// The shifted aggregation tree, which decides where a close look is needed.
//
// Each level has nodes twice the size of the level below. A node is the total of `size` ticks, and
// a new one ends every `shift` ticks, so neighbors overlap. With a size of 8 and a shift of 2:
//
//     ticks   0 1 2 3 4 5 6 7 8 9 10 11
//     nodes   [-------------]
//                 [-------------]
//                     [---------------]
//
// A window of up to `size - shift + 1` ticks lies inside the first node that reaches its end. No
// count is negative, so a node that's below a threshold rules out all such windows at once.

import ./episodes { OpenEpisodes }
import ./history { History }
import ./hit { Hit, Threshold }
import ./search

// How many of a level's nodes cover each tick. More of them fit the windows more closely, and
// report hits sooner, but each costs a check.
const overlap = 4

// Large nodes are shifted by no more than this, which bounds how late a hit is reported and how
// many hits one node can hold.
pub const max_shift = 256

// The history of a longer window would take petabytes. The limit keeps node sizes inside an Int.
pub const max_length = 1 << 47

type Shift = Int where 1 <= it <= max_shift

type Level {
  shift: Shift,
  // The lengths for which this level's nodes are the smallest that will do, lowest count first.
  thresholds: List<Threshold>,
  longest: Int,
  // Every window that ends at or before this has been reported or ruled out.
  checked: Int = 0,
}
  claim @checked >= 0 and @longest >= 1
  claim every threshold in @thresholds {
    1 <= threshold.length <= @longest and threshold.count >= 1
  }
  claim every at, threshold in @thresholds {
    every later in at..@thresholds.size { threshold.count <= @thresholds[later].count }
  }

pub type Tree {
  history: History,
  levels: List<Level>,
  pub readonly thresholds: ProofOnly<List<Threshold>>,
}
  // Each threshold is on exactly one level.
  claim every threshold: Threshold {
    @thresholds.count_of(threshold) == times_listed(@levels, threshold)
  }

pub fn Tree.new(thresholds: [Threshold]) -> Tree {
  require every threshold in thresholds {
    1 <= threshold.length <= max_length and threshold.count >= 1
  }

  claim result.thresholds == thresholds and result.counts().size == 0

  var levels = List<Level>(), size = 1, covered = 0
  while covered < max_length {
    decreases max_length - covered
    invariant 0 <= covered * 2 <= size and size >= 1
    invariant every threshold: Threshold {
      times_listed(levels, threshold)
        == if threshold.length <= covered { thresholds.count_of(threshold) } else { 0 }
    }

    shift = (size / overlap).clamp(1, max_shift)
    covers = size - shift + 1
    own = thresholds.filter(threshold => covered < threshold.length <= covers)
    if own.max_by(threshold => threshold.length) is some(longest) {
      by_count = own.sorted_by(threshold => threshold.count)
      levels.push(Level { shift, thresholds: by_count, longest: longest.length })
    }

    covered = covers
    size *= 2
  }

  Tree { history: History(), levels, thresholds: proof_only(thresholds) }
}

pub fn Tree.now(self) -> Int { @history.now() }

// No hit that's still to be reported starts before this tick.
pub fn Tree.horizon(self) -> Int {
  claim result <= @counts().size

  var earliest = @now()
  for level in @levels { earliest = min(earliest, level.next_start()) }
  earliest
}

// Appends some ticks, and reports the hits from each node that they complete.
pub fn Tree.extend(edit self, counts: [Int], edit open: OpenEpisodes, on_hit: fn(Hit)) {
  @history.release_before(@horizon())
  @history.extend(counts)
  for edit level in @levels { level.check_nodes(@history, level.shift, edit open, on_hit) }
}

// Reports the hits from the nodes that aren't complete yet. The next nodes are shifted from here.
pub fn Tree.flush(edit self, edit open: OpenEpisodes, on_hit: fn(Hit)) {
  for edit level in @levels { level.check_nodes(@history, 1, edit open, on_hit) }
}

// Checks each node that has at least `needed` new ticks.
inline fn Level.check_nodes(
  edit self,
  history: History,
  needed: Int,
  edit open: OpenEpisodes,
  on_hit: fn(Hit),
) {
  now = history.now()
  while now - @checked >= needed {
    end = min(@checked + @shift, now)
    node_total = history.total(@next_start(), end)
    for threshold in @thresholds {
      if node_total < threshold.count { break }
      search.find_hits(
        history,
        threshold,
        max(@checked + 1, threshold.length),
        end,
        edit open,
        on_hit,
      )
    }

    @checked = end
  }
}

// Where the next node starts. It leaves out any ticks that even the longest window doesn't reach.
fn Level.next_start(self) -> Int { max(0, @checked - @longest + 1) }

// The whole stream so far.
pub spec fn Tree.counts(self) -> [Int] { @history.counts }

// The hits among all the windows that have been checked.
pub spec fn Tree.hits(self) -> [Hit] {
  @levels.flat_map(level => {
    level.thresholds.flat_map(threshold => threshold.hits_in(@counts(), level.checked))
  })
}

spec fn times_listed(levels: [Level], threshold: Threshold) -> Int {
  levels.sum(level => level.thresholds.count_of(threshold))
}
