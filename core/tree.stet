// The shifted aggregation tree, which decides where a close look is needed.
//
// Each level has nodes twice the size of the level below. A node is the total of `size` ticks, and
// a new one ends every `shift` ticks, so neighbors overlap. With a size of 8 and a shift of 2:
//
//     ticks   0 1 2 3 4 5 6 7 8 9 10 11
//     nodes   [-------------]
//                 [-------------]
//                     [---------------]
//
// A window of up to `size - shift + 1` ticks lies inside the first node that reaches its end. No
// count is negative, so a node that's below a threshold rules out all such windows at once.

import ./history { History }
import ./hit { Hit, Threshold }
import ./search

// How many of a level's nodes cover each tick. More of them fit the windows more closely, and
// report hits sooner, but each costs a check.
const overlap = 4

// Large nodes are shifted by no more than this, which bounds how late a hit is reported and how
// many hits one node can hold.
pub const max_shift = 256

// The history of a longer window would take petabytes. The limit keeps node sizes inside an Int.
pub const max_length = 1 << 47

type Shift = Int where 1 <= it <= max_shift

type Level {
  shift: Shift,
  // The lengths for which this level's nodes are the smallest that will do, lowest count first.
  thresholds: List<Threshold>,
  longest: Int,
  // Every window that ends at or before this has been reported or ruled out.
  checked: Int = 0,
}
  claim @checked >= 0 and @longest >= 1
  claim every threshold in @thresholds {
    1 <= threshold.length <= @longest and threshold.count >= 1
  }
  claim every at, threshold in @thresholds {
    every later in at..@thresholds.size { threshold.count <= @thresholds[later].count }
  }

pub type Tree {
  history: History,
  levels: List<Level>,
  pub readonly thresholds: ProofOnly<List<Threshold>>,
}
  claim every level in @levels {
    @history.oldest <= level.next_start() and level.checked <= @history.counts.size
  }

  // Each threshold is on exactly one level.
  claim every threshold: Threshold {
    @thresholds.count_of(threshold) == times_listed(@levels, threshold)
  }

pub fn Tree.new(thresholds: [Threshold]) -> Tree {
  require every threshold in thresholds {
    1 <= threshold.length <= max_length and threshold.count >= 1
  }

  claim result.thresholds == thresholds and result.counts().size == 0
  claim every hit: Hit { result.times_reported(hit) == 0 }

  var levels = List<Level>(), size = 1, covered = 0
  while covered < max_length {
    decreases max_length - covered
    invariant 0 <= covered * 2 <= size and size >= 1
    invariant every threshold: Threshold {
      times_listed(levels, threshold)
        == if threshold.length <= covered { thresholds.count_of(threshold) } else { 0 }
    }

    shift = (size / overlap).clamp(1, max_shift)
    covers = size - shift + 1
    own = thresholds.filter(threshold => covered < threshold.length <= covers)
    if own.max_by(threshold => threshold.length) is some(longest) {
      by_count = own.sorted_by(threshold => threshold.count)
      levels.push(Level { shift, thresholds: by_count, longest: longest.length })
    }

    covered = covers
    size *= 2
  }

  Tree { history: History(), levels, thresholds: proof_only(thresholds) }
}

pub fn Tree.now(self) -> Int { @history.now() }

// No hit that's still to be reported starts before this tick.
pub fn Tree.horizon(self) -> Int {
  claim result <= @counts().size and @is_settled(result)

  var earliest = @now()
  for level in @levels { earliest = min(earliest, level.next_start()) }
  earliest
}

// Appends some ticks, and returns the hits from each node that they complete.
pub fn Tree.extend(edit self, counts: [Int]) -> List<Hit> {
  proved require every count in counts { count >= 0 }
  claim @counts() == old @counts() + counts and @follows(old self, result)

  @history.release_before(@horizon())
  @history.extend(counts)
  prove every hit: Hit { @times_reported(hit) == (old self).times_reported(hit) }
  @check_levels(is_flush: false)
}

// Returns the hits from the nodes that aren't complete yet. The next nodes are shifted from here.
pub fn Tree.flush(edit self) -> List<Hit> {
  claim @counts() == old @counts() and @follows(old self, result)
  claim every hit: Hit {
    @times_reported(hit)
      == if hit.occurs_in(@counts()) { @thresholds.count_of(hit.rule()) } else { 0 }
  }

  @check_levels(is_flush: true)
}

fn Tree.check_levels(edit self, is_flush: Bool) -> List<Hit> {
  claim @counts() == old @counts() and @follows(old self, result)
  claim if is_flush {
    every level in @levels { level.checked == @counts().size }
  }

  spec counts = @counts()
  var hits = List<Hit>()
  for at, edit level in @levels {
    invariant every index, other in @levels {
      other.follows((old @levels)[index]) and other.checked <= counts.size
    }

    spec earlier_hits = hits
    level.check_nodes(@history, is_flush, edit hits)
    prove every hit in hits {
      hits.count_of(hit) > 0
        and (earlier_hits.count_of(hit) > 0 or (old @levels)[at].next_start() <= hit.start)
    }
  }

  hits
}

// Checks each node that's complete, and in a flush the one that isn't.
fn Level.check_nodes(edit self, history: History, is_flush: Bool, edit hits: List<Hit>) {
  proved require history.oldest <= @next_start() and @checked <= history.counts.size
  claim @follows(old self) and @checked <= history.counts.size
  claim if is_flush { @checked == history.counts.size }
  claim every hit: Hit {
    hits.count_of(hit) - (old hits).count_of(hit)
      == @times_found(history.counts, hit) - (old self).times_found(history.counts, hit)
  }

  now = history.now()
  needed = if is_flush { 1 } else { @shift }
  while now - @checked >= needed {
    decreases now - @checked

    @check_node(history, min(@checked + @shift, now), edit hits)
  }
}

// Where the next node starts. It leaves out any ticks that even the longest window doesn't reach.
fn Level.next_start(self) -> Int { max(0, @checked - @longest + 1) }

// Adds the hits among the unchecked windows that end at or before `end`.
inline fn Level.check_node(edit self, history: History, end: Int, edit hits: List<Hit>) {
  proved require history.oldest <= @next_start() and @checked < end <= history.counts.size
  claim self == Level { ..old self, checked: end }
  claim every hit: Hit {
    hits.count_of(hit) - (old hits).count_of(hit)
      == @times_found(history.counts, hit) - (old self).times_found(history.counts, hit)
  }

  node_total = history.total(@next_start(), end)
  proof search.region_bounds_hits(history.counts, @next_start(), end)
  for at, threshold in @thresholds {
    invariant every hit: Hit {
      is_due = @checked < hit.end <= end and hit.occurs_in(history.counts)
      hits.count_of(hit) - (old hits).count_of(hit)
        == if is_due { @thresholds[..at].count_of(hit.rule()) } else { 0 }
    }

    if node_total < threshold.count { break }
    first_end = max(@checked + 1, threshold.length)
    if first_end <= end {
      search.find_hits(history, threshold, first_end, end, edit hits)
    }
  }

  @checked = end
}

// The whole stream so far.
pub spec fn Tree.counts(self) -> [Int] { @history.counts }

// How many times a hit has been reported since the tree was made.
pub spec fn Tree.times_reported(self, hit: Hit) -> Int {
  times_found(@levels, @history.counts, hit)
}

spec fn times_found(levels: [Level], counts: [Int], hit: Hit) -> Int {
  levels.sum(level => level.times_found(counts, hit))
}

spec fn Level.times_found(self, counts: [Int], hit: Hit) -> Int {
  if hit.end <= @checked and hit.occurs_in(counts) { @thresholds.count_of(hit.rule()) } else { 0 }
}

spec fn times_listed(levels: [Level], threshold: Threshold) -> Int {
  levels.sum(level => level.thresholds.count_of(threshold))
}

// Whether every hit that starts before this tick has been reported.
pub spec fn Tree.is_settled(self, tick: Int) -> Bool {
  every level in @levels { tick <= level.next_start() }
}

// Whether this is a later state of the same tree, which has reported `hits` since then.
pub spec fn Tree.follows(self, earlier: Tree, hits: [Hit]) -> Bool {
  @thresholds == earlier.thresholds
    and (every hit: Hit {
      @times_reported(hit) == earlier.times_reported(hit) + hits.count_of(hit)
    })
    and every tick: Int {
      if earlier.is_settled(tick) {
        @is_settled(tick) and every hit in hits { hit.start >= tick }
      }
    }
}

spec fn Level.follows(self, earlier: Level) -> Bool {
  @thresholds == earlier.thresholds and @longest == earlier.longest and @checked >= earlier.checked
}
