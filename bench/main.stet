// Times the detector against checking every length at every tick, on 500 window lengths, and checks
// that the two find the same hits.

import bursts { Detector, Hit, Threshold }
import random
import ./measure { Digest, timed }

const length_count = 500

// Each tick has `trials` chances of an event. The thresholds are `margin` standard deviations above
// the mean, for lengths that are `spacing` ticks apart.
table Load | trials: Int | chance: F64 | margin: F64 | spacing: Int {
  calm     | 1           | 0.01        | 30.0        | 1
  sparse   | 1           | 0.01        | 6.0         | 1
  busy     | 20          | 0.5         | 5.0         | 1
  long     | 20          | 0.5         | 3.0         | 20
  flood    | 20          | 0.5         | -9.0        | 1
}

fn Load.thresholds(self) -> List<Threshold> {
  List.filled_by(length_count, at => {
    length = 1 + at * @spacing
    mean = F64(length * @trials) * @chance
    count = mean + @margin * (mean * (1.0 - @chance)).sqrt() + 2.0
    Threshold { length, count: count.to_int_clamped(1, Int.max_value()) }
  })
}

fn Load.counts(self, ticks: Size) -> List<Int> {
  var rng = random.new(1)
  List.filled_by(ticks, _ => {
    var events = 0
    for _ in 0..@trials { events += Int(rng.chance(@chance)) }
    events
  })
}

fn detect(thresholds: [Threshold], counts: [Int], is_batched: Bool) -> Digest {
  var detector = Detector(thresholds), digest = Digest {}
  if is_batched {
    _ = detector.feed(counts, hit => digest.hear(hit))
  } else {
    for count in counts { _ = detector.push(count, hit => digest.hear(hit)) }
  }

  _ = detector.finish(hit => digest.hear(hit))
  digest
}

fn check_everything(thresholds: [Threshold], counts: [Int]) -> Digest {
  var digest = Digest {}
  for threshold in thresholds {
    var total = 0
    for tick, count in counts {
      start = tick + 1 - threshold.length
      total += count
      if start < 0 { continue }
      if total >= threshold.count {
        digest.hear(Hit { start, end: tick + 1, total, threshold: threshold.count })
      }

      total -= counts[start]
    }
  }

  digest
}

fn main() {
  ticks = 1_000_000
  for load in Load.all {
    Console.print(load.name)
    (thresholds, counts) = (load.thresholds(), load.counts(ticks))
    plain = timed("  check everything", ticks, () => check_everything(thresholds, counts))
    whole = timed("  one batch", ticks, () => detect(thresholds, counts, true))
    single = timed("  tick by tick", ticks, () => detect(thresholds, counts, false))
    if whole != plain or single != plain { panic("the detector found different hits") }
  }
}
