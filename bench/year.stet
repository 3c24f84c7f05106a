// Times the detector on a year of traffic.stet's counts over its 500 lengths, for each of the four
// ways to call it. The counts are made a day at a time, and only the detector's calls are timed.

import bursts { Detector, Episode, Hit }
import random
import ./measure { Digest, fingerprint }
import ./traffic { day, hour }

const days = 365

fn watch(label: Str, is_batched: Bool, on_hit: fn(edit Digest, Hit)) {
  var detector = Detector(traffic.thresholds(traffic.busiest_mean))
  var digest = Digest {}, episodes = List<Episode>()
  var rng = random.new(1), counts = List.filled(day, 0), spent = 0s
  for _ in 0..days {
    traffic.draw_day(edit counts, edit rng)
    started = Clock.monotonic()
    if is_batched {
      for batch in counts.chunks(hour) {
        episodes += detector.feed(batch, hit => on_hit(edit digest, hit))
      }
    } else {
      for count in counts {
        episodes += detector.push(count, hit => on_hit(edit digest, hit))
      }
    }

    spent += Clock.monotonic() - started
  }

  episodes += detector.finish(hit => on_hit(edit digest, hit))
  for episode in episodes {
    digest.checksum +%= fingerprint(episode.peak) *% u64(episode.start + episode.end)
  }

  nanoseconds = measure.nanoseconds_each(spent, days * day)
  Console.print("{label}: {spent.ms()} ms, {nanoseconds.to_fixed(2)} ns a tick")
  Console.print(
    "  {episodes.size} episodes of {episodes.sum(episode => episode.hit_count)} hits, "
      + "{digest.hits_heard} heard, checksum {digest.checksum}"
  )
}

fn main() {
  watch("push", false, (edit _, _) => {})
  watch("push, hearing every hit", false, (edit digest, hit) => digest.hear(hit))
  watch("feed", true, (edit _, _) => {})
  watch("feed, hearing every hit", true, (edit digest, hit) => digest.hear(hit))
}
