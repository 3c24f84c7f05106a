// Made-up traffic for the benchmarks: a count for each second, at a rate that follows the day, with
// a few surges. It also has 500 thresholds to watch it by.

import bursts { Threshold }
import math { tau }
import random

pub const hour = 3600
pub const day = 24 * hour

const calmest_mean = 2.0
pub const busiest_mean = 10.0
const surges_a_day = 4.0

table Surge | extra: Int | ticks: Int {
  spike     | 80         | 2
  burst     | 20         | 30
  rush      | 6          | 300
  swell     | 3          | 1800
}

// Every length up to two minutes, and then every tenth. Each count is six standard deviations above
// what `rate` events a second would give.
pub fn thresholds(rate: F64) -> List<Threshold> {
  lengths = List.filled_by(120, at => at + 1) + List.filled_by(380, at => 130 + at * 10)
  lengths.map(length => {
    mean = rate * F64(length)
    Threshold { length, count: (mean + 6.0 * mean.sqrt()).ceil().to_int() else panic("too large") }
  })
}

fn poisson(mean: F64, edit rng: random.Rng) -> Int {
  var events = 0, chance = (-mean).exp(), left = rng.float()
  while left > chance and chance > 0.0 {
    left -= chance
    events += 1
    chance *= mean / F64(events)
  }

  events
}

pub fn rate_at(second: Int) -> F64 {
  height = (1.0 - (tau * F64(second) / F64(day)).cos()) / 2.0
  calmest_mean + (busiest_mean - calmest_mean) * height
}

pub fn draw_day(edit counts: [Int], edit rng: random.Rng) {
  for second, edit count in counts { count = poisson(rate_at(second), edit rng) }

  for second in 0..day {
    if not rng.chance(surges_a_day / F64(day)) { continue }
    surge = Surge.all[rng.below(Surge.all.size)]
    for edit count in counts[second..min(second + surge.ticks, day)] { count += surge.extra }
  }
}
