// Times quiet stretches between bursts, over traffic.stet's 500 lengths. It checks that stretches
// of a trillion ticks give the same hits as feeding a few thousand zeros, up to the stream's limit.

import bursts { Detector, Hit }
import ./measure { Digest }
import ./traffic

const trillion = 1_000_000_000_000
const rounds = 140  // One more would pass 2^47 ticks.

// This is over twice the longest length, so no window or episode joins two bursts.
const short_gap = 8000

// Each round is a burst of `count` events a tick, and then a gap.
fn watch(count: Int, is_skipped: Bool) -> Digest {
  var detector = Detector(traffic.thresholds(10.0)), digest = Digest {}, spent = 0s
  (burst, zeros) = (List.filled(30, count), List.filled(short_gap, 0))
  for round in 0..rounds {
    extra = if is_skipped { round * (trillion - short_gap) } else { 0 }
    _ = detector.feed(burst, hit => digest.hear(moved_back(hit, extra)))
    started = Clock.monotonic()
    if is_skipped {
      _ = detector.feed_quiet(trillion, hit => digest.hear(moved_back(hit, extra)))
    } else {
      _ = detector.feed(zeros, hit => digest.hear(moved_back(hit, extra)))
      _ = detector.flush(hit => digest.hear(moved_back(hit, extra)))
    }

    spent += Clock.monotonic() - started
    if not detector.open_episodes().is_empty() { panic("an episode was left open") }
  }

  label = if is_skipped { "a trillion quiet ticks" } else { "{short_gap} zeros" }
  microseconds = (F64(spent.micros()) / F64(rounds)).to_fixed(1)
  Console.print("{label} after {count} a tick: {microseconds} µs, {digest.hits_heard} hits")
  digest
}

fn moved_back(hit: Hit, ticks: Int) -> Hit {
  Hit { ..hit, start: hit.start - ticks, end: hit.end - ticks }
}

fn main() {
  for count in [1, 100, 1 << 31] {
    if watch(count, true) != watch(count, false) { panic("a quiet stretch gave different hits") }
  }
}
