// The spec, done the slow and obvious way. This shares the package's records, and none of its code.

import ../core/episodes { Episode }
import ../core/hit { Hit, Threshold }

// A new set of thresholds, and the first tick that it applies to. A list of these is in order.
pub data Change { tick: Int, thresholds: List<Threshold> }

// Checks every length at every tick. `thresholds` are the first set.
pub fn hits(thresholds: [Threshold], counts: [Int], changes: [Change] = []) -> List<Hit> {
  var found = List<Hit>()
  for end in 1..=counts.size {
    for watched in in_force(thresholds, changes, end - 1) {
      start = end - watched.length
      if start < 0 { continue }
      threshold = highest(thresholds, changes, watched.length, start, end) else continue
      total = counts[start..end].sum(count => i128(count))
      if total >= threshold { found.push(Hit { start, end, total, threshold }) }
    }
  }

  in_order(found)
}

pub fn in_force(thresholds: [Threshold], changes: [Change], tick: Int) -> [Threshold] {
  latest = changes.last_where(change => change.tick <= tick) else return thresholds
  latest.thresholds
}

// The highest threshold that a length had at the ticks `start..end`, if it had one at each of them.
pub fn highest(
  thresholds: [Threshold],
  changes: [Change],
  length: Int,
  start: Int,
  end: Int,
) -> Int? {
  var most = try count_for(in_force(thresholds, changes, start), length)
  for change in changes {
    if start < change.tick < end {
      most = max(most, try count_for(in_force(thresholds, changes, change.tick), length))
    }
  }

  most
}

// Whether a window that starts at `start` and ends after `tick` could still be a hit.
pub fn is_open(thresholds: [Threshold], changes: [Change], start: Int, tick: Int) -> Bool {
  start >= tick or in_force(thresholds, changes, start).any(watched => {
    start + watched.length > tick
      and highest(thresholds, changes, watched.length, start, tick) is not none
  })
}

fn count_for(thresholds: [Threshold], length: Int) -> Int? {
  thresholds.first_where(threshold => threshold.length == length)?.count
}

pub fn in_order(found: [Hit]) -> List<Hit> { found.sorted_by(hit => (hit.start, hit.end)) }

// Goes through the hits by their starts. One that overlaps no earlier hit begins a new episode.
pub fn gather(found: [Hit]) -> List<Episode> {
  var gathered = List<Episode>()
  for hit in in_order(found) {
    if edit gathered.last() is some(episode) and hit.start < episode.end {
      episode.end = max(episode.end, hit.end)
      episode.hit_count += 1
      if hit.total * episode.peak.threshold > episode.peak.total * hit.threshold {
        episode.peak = hit
      }
    } else {
      gathered.push(Episode { start: hit.start, end: hit.end, hit_count: 1, peak: hit })
    }
  }

  gathered
}

// How many ticks go by between the checks of a window length.
table shift(length: Int) -> Int {
  1..=4     => 1
  5..=7     => 2
  8..=13    => 4
  14..=25   => 8
  26..=49   => 16
  50..=97   => 32
  98..=193  => 64
  194..=385 => 128
  else      => 256
}

// How many ticks a stream has had, and how many it had at its last flush.
pub data Progress { now: Int = 0, flushed: Int = 0 }

// The last end at which windows of this length have been checked.
pub fn Progress.checked(self, length: Int) -> Int { @now - (@now - @flushed) % shift(length) }

// Whether every window that could join the episode has been checked. `changes` are those so far.
pub fn Progress.is_final(
  self,
  episode: Episode,
  thresholds: [Threshold],
  changes: [Change],
) -> Bool {
  in_force(thresholds, changes, @now).all(watched => {
    not is_open(thresholds, changes, episode.end - 1, @checked(watched.length))
  })
}
