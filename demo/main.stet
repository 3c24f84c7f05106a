// Watches a day of made-up traffic, one tick a second, over 300 window lengths. The day has a sharp
// spike, and a long swell that's too gentle to show in any one second.

import bursts { Detector, Episode, Threshold }
import random

const hour = 3600

// One event a second is normal. Noise grows as the square root of a window's length, and so does
// the margin.
fn threshold_for(seconds: Int) -> Threshold {
  Threshold { length: seconds, count: seconds + 6 * seconds.isqrt() + 20 }
}

fn traffic(second: Int, edit rng: random.Rng) -> Int {
  spike = if 9 * hour <= second < 9 * hour + 2 { 50 } else { 0 }
  swell = if 14 * hour <= second < 15 * hour { rng.below(2) } else { 0 }
  rng.below(3) + spike + swell
}

fn clock(second: Int) -> Text {
  "{(second / hour).zero_pad(2)}:{(second / 60 % 60).zero_pad(2)}:{(second % 60).zero_pad(2)}"
}

fn print_episode(episode: Episode) {
  peak = episode.peak
  Console.print("{clock(episode.start)} to {clock(episode.end)}, {episode.hit_count} hits")
  Console.print("  peak: {peak.total} events in the {peak.length()} s from {clock(peak.start)}")
  Console.print("  that's {peak.ratio().to_fixed(2)} times its threshold of {peak.threshold}")
}

fn main() {
  // Every length up to a minute, and then every 15 seconds up to 61 minutes.
  lengths = List.filled_by(60, at => at + 1) + List.filled_by(240, at => 75 + at * 15)
  var detector = Detector(lengths.map(threshold_for)), rng = random.new(1)
  for second in 0..24 * hour {
    for episode in detector.push(traffic(second, edit rng)) { print_episode(episode) }
  }

  for episode in detector.finish() { print_episode(episode) }
}
