// The shifted aggregation tree, which decides where a close look is needed.
//
// Each level has nodes twice the size of the level below. A node is the total of `size` ticks, and
// a new one ends every `shift` ticks, so neighbors overlap. With a size of 8 and a shift of 2:
//
//     ticks   0 1 2 3 4 5 6 7 8 9 10 11
//     nodes   [-------------]
//                 [-------------]
//                     [---------------]
//
// A window of up to `size - shift + 1` ticks lies inside the first node that reaches its end. No
// count is negative, so a node that's below a threshold rules out all such windows at once.

import ./bands { Band }
import ./episodes { OpenEpisodes }
import ./history { History }
import ./hit { Hit, Threshold }
import ./nodes
import ./rows { Span }

// How many of a level's nodes cover each tick. More of them fit the windows more closely, and
// report hits sooner, but each costs a check.
const overlap = 4

// Large nodes are shifted by no more than this, which bounds how late a hit is reported.
pub const max_shift = 256

// A large batch is taken in pieces of this size, so that history doesn't pile up.
pub const max_piece = 4096

// The history of a longer window would take petabytes. The limit keeps node sizes inside an Int.
pub const max_length = 1 << 47

type Shift = Int where 1 <= it <= max_shift

type Level {
  shift: Shift,
  // The lengths for which this level's nodes are the smallest that will do.
  bands: List<Band>,
  longest: Int,
  // Every window that ends at or before this has been reported or ruled out.
  checked: Int = 0,
}

pub type Tree {
  history: History,
  levels: List<Level>,
  pub readonly thresholds: ProofOnly<List<Threshold>>,
  // The whole stream, including what has been forgotten.
  pub readonly counts: ProofOnly<List<Int>>,
}

pub fn Tree.new(thresholds: [Threshold]) -> Tree {
  require every threshold in thresholds {
    1 <= threshold.length <= max_length and threshold.count >= 1
  }

  claim result.thresholds == thresholds and result.counts.size == 0

  var levels = List<Level>(), size = 1, covered = 0
  while covered < max_length {
    decreases max_length - covered
    invariant 0 <= covered * 2 <= size and size >= 1

    shift = (size / overlap).clamp(1, max_shift)
    covers = size - shift + 1
    own = thresholds.filter(threshold => covered < threshold.length <= covers)
    if not own.is_empty() {
      own_bands = bands.of(own.sorted_by(threshold => threshold.length))
      levels.push(Level { shift, longest: own_bands[0].longest, bands: own_bands })
    }

    covered = covers
    size *= 2
  }

  Tree { history: History(), levels, thresholds: proof_only(thresholds), counts: proof_only([]) }
}

pub fn Tree.now(self) -> Int { @history.now() }

// No hit that's still to be reported starts before this tick.
pub fn Tree.horizon(self) -> Int {
  var earliest = @now()
  for level in @levels { earliest = min(earliest, level.next_start()) }
  earliest
}

// Appends some ticks, and reports the hits from each node that they complete.
pub fn Tree.extend(edit self, counts: [Int], edit open: OpenEpisodes, on_hit: fn(Hit)) {
  @history.extend(counts, @horizon())
  @counts = proof_only(@counts + counts)
  @check_levels(false, edit open, on_hit)
}

// Reports the hits from the nodes that aren't complete yet. The next nodes are shifted from here.
pub fn Tree.flush(edit self, edit open: OpenEpisodes, on_hit: fn(Hit)) {
  @check_levels(true, edit open, on_hit)
}

// Checks each node that's complete, and in a flush those that aren't.
simd fn Tree.check_levels(edit self, is_flush: Bool, edit open: OpenEpisodes, on_hit: fn(Hit)) {
  now = @now()
  for at in 0..@levels.size {
    (checked, shift) = (@levels[at].checked, @levels[at].shift)
    end = if is_flush { now } else { now - ((now - checked) & (shift - 1)) }
    if end == checked { continue }
    @levels[at].checked = end
    ends = Span { first: checked + 1 - @history.oldest, last: end - @history.oldest }
    nodes.check(@history, @levels[at].bands, ends, edit open, on_hit)
  }
}

// Where the next node starts. It leaves out any ticks that even the longest window doesn't reach.
fn Level.next_start(self) -> Int { max(0, @checked - @longest + 1) }

// The hits among all the windows that have been checked.
pub spec fn Tree.hits(self) -> [Hit] {
  @thresholds.flat_map(threshold => {
    level = @levels.first_where(each => threshold.length <= each.longest)
    threshold.hits_in(@counts, level?.checked else 0)
  })
}
