// Watches a stream of event counts for bursts, over many window lengths at once.
//
// Give a Detector a threshold for each window length, and feed it the count for each tick. A window
// that reaches its threshold is a hit, and hits that overlap are gathered into episodes.

pub module

import ./core/episodes { OpenEpisodes }
import ./core/hit
import ./core/tree { Tree }

pub type Threshold = hit.Threshold
pub type Hit = hit.Hit
pub type Episode = episodes.Episode

pub type BadThresholds = empty | bad_length(Threshold) | bad_count(Threshold) | repeated_length(Int)

pub BadThresholds is Shown {
  fn text(self) -> Text {
    match self {
      :empty => "there are no thresholds to watch"
      :bad_length(given) =>
        "a window's length must be from 1 to {tree.max_length}, not {given.length}"
      :bad_count(given) =>
        "the threshold for length {given.length} must be at least 1, not {given.count}"
      :repeated_length(length) => "length {length} has more than one threshold"
    }
  }
}

// `tick` is the place in the stream that the count would have had.
pub data NegativeCount { tick: Int, count: Int }

pub NegativeCount is Shown {
  fn text(self) -> Text { "the count for tick {@tick} is negative: {@count}" }
}

// It's unique so that `finish` uses it up, and can't return the same episode twice.
pub unique type Detector { tree: Tree, open: OpenEpisodes }

// The thresholds may be in any order, and needn't grow with their lengths.
pub fn Detector.new(thresholds: [Threshold]) -> Detector fails BadThresholds {
  // A detector that watched nothing would look like one that saw no bursts.
  if thresholds.is_empty() { fail :empty }

  var lengths = Set<Int>()
  for threshold in thresholds {
    if not (1 <= threshold.length <= tree.max_length) { fail :bad_length(threshold) }
    if threshold.count < 1 { fail :bad_count(threshold) }
    if lengths.has(threshold.length) { fail :repeated_length(threshold.length) }
    lengths.add(threshold.length)
  }

  Detector { tree: Tree(thresholds), open: OpenEpisodes() }
}

// The number of ticks that have been fed in.
pub fn Detector.ticks(self) -> Int { @tree.now() }

// Takes the counts for the next ticks, and returns the episodes that no later hit could join, in
// order. `on_hit` is called with each hit that's found, in no particular order. If any count is
// negative, none of them is taken.
pub fn Detector.feed(edit self, counts: [Int], on_hit: fn(Hit) = ignore_hit) -> List<Episode>
    fails NegativeCount {
  if counts.find_where(count => count < 0) is some(at) {
    fail NegativeCount { tick: @ticks() + at, count: counts[at] }
  }

  // A piece at a time, so that neither history nor hits pile up during a large batch.
  var hits = List<Hit>()
  for piece in counts.chunks(tree.max_shift) {
    hits.clear()
    @tree.extend(piece, edit hits)
    report(hits, edit @open, on_hit)
  }

  @open.close_before(@tree.horizon())
}

// Like `feed`, for one tick.
pub fn Detector.push(edit self, count: Int, on_hit: fn(Hit) = ignore_hit) -> List<Episode>
    fails NegativeCount {
  @feed([count], on_hit)
}

// Finds every hit so far that hasn't been found yet, and returns the episodes that no later hit
// could join. The stream can go on afterward.
pub fn Detector.flush(edit self, on_hit: fn(Hit) = ignore_hit) -> List<Episode> {
  var hits = List<Hit>()
  @tree.flush(edit hits)
  report(hits, edit @open, on_hit)
  @open.close_before(@tree.horizon())
}

// The episodes that haven't been returned yet, in order. They may still grow or merge.
pub fn Detector.open_episodes(self) -> List<Episode> { @open.list() }

// Ends the stream. It flushes, and returns all the episodes that haven't been returned yet.
pub fn Detector.finish(take self, on_hit: fn(Hit) = ignore_hit) -> List<Episode> {
  closed = @flush(on_hit)
  closed + @open_episodes()
}

fn report(hits: [Hit], edit open: OpenEpisodes, on_hit: fn(Hit)) {
  for found in hits {
    open.add(found)
    on_hit(found)
  }
}

// The default for `on_hit`.
pub fn ignore_hit(_hit: Hit) {}
