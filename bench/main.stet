// Times the detector against checking every length at every tick, on 500 window lengths, and checks
// that the two find the same hits.

import bursts { Detector, Threshold }
import random

const length_count = 500

// Each tick has `trials` chances of an event. The thresholds are `margin` standard deviations above
// the mean, for lengths that are `spacing` ticks apart.
table Load | trials: Int | chance: F64 | margin: F64 | spacing: Int {
  quiet    | 1           | 0.01        | 30.0        | 1
  sparse   | 1           | 0.01        | 6.0         | 1
  busy     | 20          | 0.5         | 5.0         | 1
  long     | 20          | 0.5         | 3.0         | 20
  flood    | 20          | 0.5         | -9.0        | 1
}

fn Load.thresholds(self) -> List<Threshold> {
  List.filled_by(length_count, at => {
    length = 1 + at * @spacing
    mean = F64(length * @trials) * @chance
    count = mean + @margin * (mean * (1.0 - @chance)).sqrt() + 2.0
    Threshold { length, count: count.to_int_clamped(1, Int.max_value()) }
  })
}

fn Load.counts(self, ticks: Size) -> List<Int> {
  var rng = random.new(1)
  List.filled_by(ticks, _ => {
    var events = 0
    for _ in 0..@trials { events += Int(rng.chance(@chance)) }
    events
  })
}

// Stands for a set of hits that's too large to keep. Their order doesn't matter.
data Digest { hit_count: Int = 0, checksum: u64 = 0 }

fn Digest.add(edit self, start: Int, end: Int, total: Int) {
  @hit_count += 1
  @checksum = @checksum +% u64(start + 1) *% u64(end) *% u64(total)
}

fn detect(thresholds: [Threshold], counts: [Int], is_batched: Bool) -> Digest {
  var detector = Detector(thresholds), digest = Digest {}
  if is_batched {
    _ = detector.feed(counts, hit => digest.add(hit.start, hit.end, Int(hit.total)))
  } else {
    for count in counts {
      _ = detector.push(count, hit => digest.add(hit.start, hit.end, Int(hit.total)))
    }
  }

  _ = detector.finish(hit => digest.add(hit.start, hit.end, Int(hit.total)))
  digest
}

fn check_everything(thresholds: [Threshold], counts: [Int]) -> Digest {
  var digest = Digest {}
  for threshold in thresholds {
    var total = 0
    for tick, count in counts {
      start = tick + 1 - threshold.length
      total += count
      if start < 0 { continue }
      if total >= threshold.count { digest.add(start, tick + 1, total) }
      total -= counts[start]
    }
  }

  digest
}

fn timed<E>(label: Str, ticks: Int, run: fn() -> Digest fails E) -> Digest fails E {
  started = Clock.monotonic()
  digest = run()
  nanoseconds = F64((Clock.monotonic() - started).micros()) * 1000.0 / F64(ticks)
  Console.print("  {label}: {nanoseconds.to_fixed(1)} ns a tick, {digest.hit_count} hits")
  digest
}

fn main() {
  ticks = 1_000_000
  for load in Load.all {
    Console.print(load.name)
    (thresholds, counts) = (load.thresholds(), load.counts(ticks))
    plain = timed("check everything", ticks, () => check_everything(thresholds, counts))
    whole = timed("one batch", ticks, () => detect(thresholds, counts, true))
    single = timed("tick by tick", ticks, () => detect(thresholds, counts, false))
    if whole != plain or single != plain { panic("the detector found different hits") }
  }
}
