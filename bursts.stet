// Watches a stream of event counts for bursts, over many window lengths at once.
//
// Give a Detector a threshold for each window length, and feed it the count for each tick. A window
// that reaches its threshold is a hit, and hits that overlap are gathered into episodes. The
// thresholds can be changed while the stream runs.

pub module

import ./core/changes { in_force, is_held, is_open }
import ./core/episodes { OpenEpisodes }
import ./core/hit
import ./core/levels
import ./core/rows
import ./core/stream
import ./core/tree { Tree }

pub type Threshold = hit.Threshold
pub type Hit = hit.Hit
pub type Episode = episodes.Episode

pub type BadThresholds = empty | bad_length(Threshold) | bad_count(Threshold) | repeated_length(Int)

pub BadThresholds is Shown {
  fn text(self) -> Text {
    match self {
      :empty => "there are no thresholds to watch"
      :bad_length(given) =>
        "a window's length must be from 1 to {levels.max_length}, not {given.length}"
      :bad_count(given) =>
        "the threshold for length {given.length} must be at least 1, not {given.count}"
      :repeated_length(length) => "length {length} has more than one threshold"
    }
  }
}

// `tick` is the place in the stream that the count would have had.
pub data NegativeCount { tick: Int, count: Int }

pub NegativeCount is Shown {
  fn text(self) -> Text { "the count for tick {@tick} is negative: {@count}" }
}

// A quiet stretch can't take a stream past this many ticks.
const max_quiet_end = 1 << 47

// `ticks` is the number of quiet ticks that was refused.
pub data BadStretch { ticks: Int }

pub BadStretch is Shown {
  fn text(self) -> Text {
    if @ticks < 0 { return "the number of quiet ticks is negative: {@ticks}" }
    "{@ticks} more quiet ticks would leave the stream with over {max_quiet_end}"
  }
}

// It's unique so that `finish` uses it up, and can't return the same episode twice.
pub unique type Detector { tree: Tree, open: OpenEpisodes }
  claim @tree.is_ready(@open)
  claim @open.end_after(@tree.horizon_at(@tree.counts().size))

// The thresholds may be in any order, and needn't grow with their lengths.
pub fn Detector.new(thresholds: [Threshold]) -> Detector fails BadThresholds {
  claim succeeds == (thresholds.size > 0 and are_usable(thresholds))
  claim if succeeds {
    result.given() == [Change { tick: 0, thresholds }]
      and result.counts().size == 0
      and result.hits().size == 0
      and result.closed().size == 0
  }

  check_thresholds(thresholds)
  Detector { tree: Tree(thresholds), open: OpenEpisodes() }
}

fn check_thresholds(thresholds: [Threshold]) fails BadThresholds {
  claim succeeds == (thresholds.size > 0 and are_usable(thresholds))

  // A detector that watched nothing would look like one that saw no bursts.
  if thresholds.is_empty() { fail :empty }

  var lengths = Set<Int>()
  for at, threshold in thresholds {
    invariant every length: Int {
      lengths.has(length) == any earlier in 0..at { thresholds[earlier].length == length }
    }

    if not (1 <= threshold.length <= levels.max_length) { fail :bad_length(threshold) }
    if threshold.count < 1 { fail :bad_count(threshold) }
    if lengths.has(threshold.length) { fail :repeated_length(threshold.length) }
    lengths.add(threshold.length)
  }
}

// Flushes, and replaces all the thresholds from the next tick on. A window that spans changes is
// held to the highest threshold that its length had at any of its ticks, and can only be a hit if
// it had one at each. If the set is refused, as it would be by `new`, nothing is flushed.
pub fn Detector.change_thresholds(
  edit self,
  thresholds: [Threshold],
  on_hit: fn(Hit) = ignore_hit,
) -> List<Episode> fails BadThresholds {
  claim succeeds == (thresholds.size > 0 and are_usable(thresholds))
  claim if succeeds {
    @given() == old @given() + [Change { tick: @counts().size, thresholds }]
      and @counts() == old @counts()
      and @closed() == old @closed() + result
      and are_hits_of(@hits(), old @given(), @counts())
  } else {
    identical(self, old self)
  }

  check_thresholds(thresholds)
  closed = @flush(on_hit)
  @tree.change(thresholds, @open)
  closed
}

// The number of ticks that have been fed in.
pub fn Detector.ticks(self) -> Int {
  claim result == @counts().size

  @tree.now()
}

// Takes the counts for the next ticks, and returns the episodes that no later hit could join, in
// order. `on_hit` is called with each hit that's found, in no particular order. If any count is
// negative, none of them is taken.
pub fn Detector.feed(edit self, counts: [Int], on_hit: fn(Hit) = ignore_hit) -> List<Episode>
    fails NegativeCount {
  claim fails == counts.any(count => count < 0)
  claim @given() == old @given()
  claim if succeeds {
    @counts() == old @counts() + counts and @closed() == old @closed() + result
  } else {
    identical(self, old self)
  }

  if rows.has_negative(counts) and counts.find_where(count => count < 0) is some(at) {
    fail NegativeCount { tick: @ticks() + at, count: counts[at] }
  }

  @tree.extend(counts, edit @open, on_hit)
  @open.close_before(@tree.horizon())
}

// Like `feed`, for one tick.
pub inline fn Detector.push(edit self, count: Int, on_hit: fn(Hit) = ignore_hit) -> List<Episode>
    fails NegativeCount {
  claim fails == (count < 0) and @given() == old @given()
  claim if succeeds {
    @counts() == old @counts() + [count] and @closed() == old @closed() + result
  } else {
    identical(self, old self)
  }

  if @tree.push_routine(count, @open) { return [] }
  @push_slowly(count, on_hit)
}

// This is apart from `push`, so that a caller's loop need only hold the usual case.
fn Detector.push_slowly(edit self, count: Int, on_hit: fn(Hit)) -> List<Episode> {
  if count < 0 { fail NegativeCount { tick: @ticks(), count } }
  if @tree.push(count, edit @open, on_hit) and @open.size() > 0 {
    @open.close_before(@tree.horizon())
  } else {
    []
  }
}

// Takes this many ticks with a count of 0, and flushes. However many there are, it costs about as
// much as feeding the longest length. It returns every episode that no later hit could join, which
// is all of them if the stretch is at least twice the longest length. If the number is negative, or
// the stream would have over 2^47 ticks, nothing is taken or flushed.
pub fn Detector.feed_quiet(edit self, ticks: Int, on_hit: fn(Hit) = ignore_hit) -> List<Episode>
    fails BadStretch {
  spec is_long = every threshold in in_force(old @given(), old @counts().size) {
    ticks >= 2 * threshold.length
  }

  claim succeeds == (ticks >= 0 and old @counts().size + ticks <= 1 << 47)
  claim @given() == old @given()
  claim if succeeds {
    @counts() == old @counts() + stream.zeros(ticks)
      and @closed() == old @closed() + result
      and are_hits_of(@hits(), @given(), @counts())
  } else {
    identical(self, old self)
  }

  // An episode only stays open if a window over its last tick could still be a hit.
  claim if succeeds {
    every episode in @open_episodes() { is_open(@given(), episode.end - 1, @counts().size) }
  }

  claim if succeeds and is_long { @open_episodes().is_empty() }

  if ticks < 0 or ticks > max_quiet_end - @ticks() { fail BadStretch { ticks } }
  @tree.extend_quiet(ticks, edit @open, on_hit)
  proof flushing_leaves_no_hit_unreported(@open.hits, @tree.given(), @tree.counts())
  proof if is_long {
    @tree.a_long_stretch_outlasts_the_hits(@open, old @counts(), ticks)
  }

  closed = @open.close_before(@tree.horizon())
  proof if is_long { @open.none_outlast_the_hits(@tree.horizon()) }
  proof @flushing_leaves_only_joinable_episodes()
  closed
}

// Finds every hit so far that hasn't been found yet, and returns the episodes that no later hit
// could join. The stream can go on afterward.
pub fn Detector.flush(edit self, on_hit: fn(Hit) = ignore_hit) -> List<Episode> {
  claim are_hits_of(@hits(), @given(), @counts())
  claim @given() == old @given() and @counts() == old @counts()
  claim @closed() == old @closed() + result

  @tree.flush(edit @open, on_hit)
  proof flushing_leaves_no_hit_unreported(@open.hits, @tree.given(), @tree.counts())
  @open.close_before(@tree.horizon())
}

// The episodes that haven't been returned yet, in order. They may still grow or merge.
pub fn Detector.open_episodes(self) -> List<Episode> {
  claim episodes.are_episodes_of(@closed() + result, @hits())
  claim episodes.are_apart(result)

  // An episode is returned within 256 ticks, plus the longest length at its last tick, of its end.
  claim every episode in result {
    any threshold in in_force(@given(), episode.end - 1) {
      @counts().size < episode.end + threshold.length + 256
    }
  }

  proof @tree.the_horizon_keeps_up(@open)
  @open.list()
}

// Ends the stream. It flushes, and returns all the episodes that haven't been returned yet.
pub fn Detector.finish(take self, on_hit: fn(Hit) = ignore_hit) -> List<Episode> {
  claim any found: Found {
    found.explains(old @closed() + result, old @given(), old @counts())
  }

  closed = @flush(on_hit)
  closed + @open_episodes()
}

// The default for `on_hit`.
pub fn ignore_hit(_hit: Hit) {}

// The claims above are written in these terms.

pub type Change = changes.Change

// Each set of thresholds that has been accepted, and the one that the next tick will have.
pub spec fn Detector.given(self) -> [Change] { @tree.given() }

pub spec fn Detector.thresholds(self) -> [Threshold] {
  if @given().last() is some(latest) { latest.thresholds } else { [] }
}

// All the counts that have been taken, the hits that have been sent to `on_hit`, and the episodes
// that have been returned.
pub spec fn Detector.counts(self) -> [Int] { @tree.counts() }
pub spec fn Detector.hits(self) -> [Hit] { @open.hits }
pub spec fn Detector.closed(self) -> [Episode] { @open.closed }

// Whether `hits` has each window that reaches the threshold it's held to once, and nothing else. A
// Hit's total is at least its threshold by its type.
pub spec fn are_hits_of(hits: [Hit], given: [Change], counts: [Int]) -> Bool {
  every window: Hit {
    hits.count_of(window) == Int(window.occurs_in(counts) and is_held(given, window))
  }
}

// The limit is the README's. It's written out so that a slip in the code's own can't move it.
pub spec fn are_usable(thresholds: [Threshold]) -> Bool {
  every at, threshold in thresholds {
    1 <= threshold.length <= 1 << 47
      and threshold.count >= 1
      and every earlier in 0..at { thresholds[earlier].length != threshold.length }
  }
}

// A claim can only range over lists of any size if they're inside a spec type.
pub spec data Found { hits: List<Hit> }

// Whether these are exactly a stream's hits, and `gathered` are their episodes.
pub spec fn Found.explains(self, gathered: [Episode], given: [Change], counts: [Int]) -> Bool {
  are_hits_of(@hits, given, counts) and episodes.are_episodes_of(gathered, @hits)
}

// Even without a flush, no hit is false or repeated, and each is heard less than its own length and
// less than 256 ticks after it ends.
pub proof fn Detector.hits_are_true_and_prompt(self, window: Hit) {
  qualifies = window.occurs_in(@counts()) and is_held(@given(), window)
  is_overdue = @counts().size - window.end >= min(window.end - window.start, 256) - 1
  claim @hits().count_of(window) <= Int(qualifies)
  claim if qualifies and is_overdue { @hits().count_of(window) == 1 }

  stream.totals_are_sums(@counts())
}

// No hit that's still to be heard can overlap an episode that has been returned, whatever counts
// and changes come next.
pub proof fn Detector.returned_episodes_are_final(self, next: [Int], later: [Change], window: Hit) {
  require every change in later { change.tick >= @counts().size }
  require window.occurs_in(@counts() + next), is_held(@given() + later, window)
  claim @hits().has(window) or every episode in @closed() { episode.end <= window.start }

  changes.later_changes_leave_the_past_alone(@given(), later, @counts().size)
  changes.only_the_past_matters(@given(), @given() + later, @counts().size)

  // A hit that hasn't been checked starts at the horizon or later, and any other has been heard.
  if window.end > @counts().size {
    changes.no_later_hit_starts_before_the_horizon(@given() + later, @counts().size, window)
  } else if window.end > @tree.checked_at(@counts().size) {
    changes.no_later_hit_starts_before_the_horizon(
      @given(),
      @tree.checked_at(@counts().size),
      window,
    )
  } else {
    @tree.checked_hits_are_reported(@open, window)
  }
}

proof fn flushing_leaves_no_hit_unreported(hits: [Hit], given: [Change], counts: [Int]) {
  require tree.are_reported(hits, given, counts, counts.size, counts.size)
  claim are_hits_of(hits, given, counts)
}

proof fn Detector.flushing_leaves_only_joinable_episodes(self) {
  now = @counts().size

  require @tree.flushed == now, are_hits_of(@hits(), @given(), @counts())

  claim every episode in @open_episodes() { is_open(@given(), episode.end - 1, now) }

  @open.none_outlast_the_hits(now)
  changes.starts_from_the_horizon_on_are_open(@given(), now)
}
