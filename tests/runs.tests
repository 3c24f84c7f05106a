// Helpers for worked examples.

import bursts { Detector, Episode, Hit }
import ./model
import ./sets { set_of }

// A detector, and all that it has told its caller.
pub data Run {
  detector: Detector,
  hits: List<Hit> = [],
  episodes: List<Episode> = [],
  // The episodes that the latest call returned, as text.
  returned: Text = "",
}

pub fn Run.new(pairs: [(Int, Int)]) -> Run { Run { detector: Detector(set_of(pairs)) } }

pub fn Run.push(edit self, count: Int) { @keep(@detector.push(count, hit => @hits.push(hit))) }

pub fn Run.feed(edit self, counts: [Int]) { @keep(@detector.feed(counts, hit => @hits.push(hit))) }

pub fn Run.feed_quiet(edit self, ticks: Int) {
  @keep(@detector.feed_quiet(ticks, hit => @hits.push(hit)))
}

pub fn Run.flush(edit self) { @keep(@detector.flush(hit => @hits.push(hit))) }

pub fn Run.change(edit self, pairs: [(Int, Int)]) {
  @keep(@detector.change_thresholds(set_of(pairs), hit => @hits.push(hit)))
}

fn Run.keep(edit self, returned: [Episode]) {
  @episodes.extend(returned)
  @returned = show_episodes(returned)
}

// Returns all the stream's hits and episodes.
pub fn Run.finish(take self) -> (Text, Text) {
  Run { detector, hits, episodes, .. } = take self
  var heard = hits
  all = episodes + detector.finish(hit => heard.push(hit))
  (show_hits(heard), show_episodes(all))
}

fn show(hit: Hit) -> Text { "{hit.start}..{hit.end} {hit.total}/{hit.threshold}" }

pub fn show_hits(hits: [Hit]) -> Text { model.in_order(hits).map(show).join(", ") }

pub fn show_episodes(episodes: [Episode]) -> Text {
  episodes.map(each => "{each.start}..{each.end} x{each.hit_count} ({show(each.peak)})").join(", ")
}
