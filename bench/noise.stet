// Times each call on a stream that once had a noisy day, and on one that didn't. It checks that the
// episodes of that day, which have all been returned, no longer slow it down.

import bursts { Detector, Threshold }

const day = 86_400
const rounds = 30
const calls_in_a_round = 2000

const thresholds: List<Threshold> = [
  Threshold { length: 1, count: 50 },
  Threshold { length: day, count: 100_000_000 },
]

type Call = push | feed | feed_quiet | flush | change_thresholds | open_episodes

fn detector_after(spikes: Size) -> Detector {
  var detector = Detector(thresholds)
  returned = detector.feed(List.filled_by(3 * day, tick => if tick < spikes { 60 } else { 0 }))
  if returned.size != spikes { panic("an episode was left open") }
  detector
}

// Makes the call after each tick of a stretch that begins with a spike. It returns the least time
// of many rounds, so that a busy machine can't make a call look slow.
fn nanoseconds_for(call: Call, take detector: Detector) -> F64 {
  var least = forever, episodes = 0
  for _ in 0..rounds {
    started = Clock.monotonic()
    for tick in 0..calls_in_a_round {
      episodes += detector.push(if tick == 0 { 60 } else { 0 }).size
      episodes += match call {
        :push => detector.push(0).size
        :feed => detector.feed([0; 100]).size
        :feed_quiet => detector.feed_quiet(100).size
        :flush => detector.flush().size
        :change_thresholds => detector.change_thresholds(thresholds).size
        :open_episodes => detector.open_episodes().size
      }
    }

    least = min(least, Clock.monotonic() - started)
  }

  if episodes + detector.finish().size < rounds { panic("a spike was missed") }
  least.float_seconds() * 1e9 / F64(calls_in_a_round)
}

fn main() {
  for call in Call.all {
    calm = nanoseconds_for(call, detector_after(0))
    noisy = nanoseconds_for(call, detector_after(20_000))
    Console.print("{call.name}: {calm.to_fixed(0)} ns, and {noisy.to_fixed(0)} after a noisy day")
    if noisy > 5.0 * calm { panic("a noisy day left a call slow") }
  }
}
