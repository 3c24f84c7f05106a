// Times the detector on a year of per-second counts over 500 window lengths, for each of the four
// ways to call it. The counts are made a day at a time, and only the detector's calls are timed.

import bursts { Detector, Episode, Hit, Threshold }
import math { tau }
import random

pub const hour = 3600
pub const day = 24 * hour
const days = 365

const quietest_mean = 2.0
const busiest_mean = 10.0
const surges_a_day = 4.0

table Surge | extra: Int | ticks: Int {
  spike     | 80         | 2
  burst     | 20         | 30
  rush      | 6          | 300
  swell     | 3          | 1800
}

// Every length up to two minutes, and then every tenth. Each count is six standard deviations above
// what `rate` events a second would give.
pub fn thresholds(rate: F64) -> List<Threshold> {
  lengths = List.filled_by(120, at => at + 1) + List.filled_by(380, at => 130 + at * 10)
  lengths.map(length => {
    mean = rate * F64(length)
    Threshold { length, count: (mean + 6.0 * mean.sqrt()).ceil().to_int() else panic("too large") }
  })
}

fn poisson(mean: F64, edit rng: random.Rng) -> Int {
  var events = 0, chance = (-mean).exp(), left = rng.float()
  while left > chance and chance > 0.0 {
    left -= chance
    events += 1
    chance *= mean / F64(events)
  }

  events
}

pub fn rate_at(second: Int) -> F64 {
  height = (1.0 - (tau * F64(second) / F64(day)).cos()) / 2.0
  quietest_mean + (busiest_mean - quietest_mean) * height
}

pub fn draw_day(edit counts: [Int], edit rng: random.Rng) {
  for second, edit count in counts { count = poisson(rate_at(second), edit rng) }

  for second in 0..day {
    if not rng.chance(surges_a_day / F64(day)) { continue }
    surge = Surge.all[rng.below(Surge.all.size)]
    for edit count in counts[second..min(second + surge.ticks, day)] { count += surge.extra }
  }
}

// Stands for the hits, which are too many to keep. Their order doesn't matter.
pub data Digest { hits_heard: Int = 0, checksum: u64 = 0 }

pub fn Digest.hear(edit self, hit: Hit) {
  @hits_heard += 1
  @checksum +%= fingerprint(hit)
}

fn fingerprint(hit: Hit) -> u64 { (u64(hit.start) *% u64(hit.end)) ^ u64.wrap(hit.total) }

fn watch(label: Str, is_batched: Bool, on_hit: fn(edit Digest, Hit)) {
  var detector = Detector(thresholds(busiest_mean)), digest = Digest {}, episodes = List<Episode>()
  var rng = random.new(1), counts = List.filled(day, 0), spent = 0s
  for _ in 0..days {
    draw_day(edit counts, edit rng)
    started = Clock.monotonic()
    if is_batched {
      for batch in counts.chunks(hour) {
        episodes += detector.feed(batch, hit => on_hit(edit digest, hit))
      }
    } else {
      for count in counts {
        episodes += detector.push(count, hit => on_hit(edit digest, hit))
      }
    }

    spent += Clock.monotonic() - started
  }

  episodes += detector.finish(hit => on_hit(edit digest, hit))
  for episode in episodes {
    digest.checksum +%= fingerprint(episode.peak) *% u64(episode.start + episode.end)
  }

  nanoseconds = F64(spent.micros()) * 1000.0 / F64(days * day)
  Console.print("{label}: {spent.ms()} ms, {nanoseconds.to_fixed(2)} ns a tick")
  Console.print(
    "  {episodes.size} episodes of {episodes.sum(episode => episode.hit_count)} hits, "
      + "{digest.hits_heard} heard, checksum {digest.checksum}"
  )
}

fn main() {
  watch("push", false, (edit _, _) => {})
  watch("push, hearing every hit", false, (edit digest, hit) => digest.hear(hit))
  watch("feed", true, (edit _, _) => {})
  watch("feed, hearing every hit", true, (edit digest, hit) => digest.hear(hit))
}
