// Times the detector against checking everything, on a month of traffic.stet's counts, with all 500
// thresholds changed every quarter of an hour to follow the day. It checks that the two find the
// same hits.

import bursts { Detector, Hit, Threshold }
import random
import ./measure { Digest, timed }
import ./traffic { day }

const quarter = 900
const days = 30

// A set for each quarter of the day, made for the rate at its busier end.
fn daily_sets() -> List<List<Threshold>> {
  List.filled_by(day / quarter, at => {
    traffic.thresholds(max(traffic.rate_at(at * quarter), traffic.rate_at((at + 1) * quarter)))
  })
}

fn detect(sets: [List<Threshold>], counts: [Int], is_batched: Bool) -> Digest {
  var detector = Detector(sets[0]), digest = Digest {}
  for at in 0..counts.size / quarter {
    _ = detector.change_thresholds(sets[at % sets.size], hit => digest.hear(hit))
    batch = counts[at * quarter..][..quarter]
    if is_batched {
      _ = detector.feed(batch, hit => digest.hear(hit))
    } else {
      for count in batch { _ = detector.push(count, hit => digest.hear(hit)) }
    }
  }

  _ = detector.finish(hit => digest.hear(hit))
  digest
}

// A window's past is only looked up if its total reaches the threshold in force, so that the
// changes cost this version little.
fn check_everything(sets: [List<Threshold>], counts: [Int]) -> Digest {
  var digest = Digest {}, totals = List.filled(counts.size + 1, 0)
  for tick, count in counts { totals[tick + 1] = totals[tick] + count }
  for at in 0..counts.size / quarter {
    for place, watched in sets[at % sets.size] {
      for end in max(at * quarter + 1, watched.length)..=(at + 1) * quarter {
        start = end - watched.length
        total = totals[end] - totals[start]
        if total < watched.count { continue }
        var threshold = watched.count
        for earlier in start / quarter..at {
          threshold = max(threshold, sets[earlier % sets.size][place].count)
        }

        if total >= threshold { digest.hear(Hit { start, end, total, threshold }) }
      }
    }
  }

  digest
}

fn main() {
  var rng = random.new(1), counts = List.filled(days * day, 0)
  for at in 0..days { traffic.draw_day(edit counts[at * day..][..day], edit rng) }
  sets = daily_sets()
  plain = timed("check everything", counts.size, () => check_everything(sets, counts))
  whole = timed("feed", counts.size, () => detect(sets, counts, true))
  single = timed("push", counts.size, () => detect(sets, counts, false))
  if whole != plain or single != plain { panic("the detector found different hits") }
}
