// Episodes that have been returned mustn't go on costing time or memory.

import bursts { Detector, Threshold }
import sim

const day = 86_400
const spike = Threshold { length: 1, count: 50 }

test "a month of listing the open episodes is cheap after a noisy day" {
  set_time_limit(120s)
  var detector = Detector([spike, Threshold { length: day, count: 100_000_000 }]), returned = 0
  for tick in 0..3 * day {
    returned += detector.push(if tick < 5000 { 60 } else { 0 }).size
  }

  expect returned == 5000 and detector.open_episodes().is_empty()

  for tick in 0..30 * day {
    returned += detector.push(if tick % day == 0 { 60 } else { 0 }).size

    // A test can't see how long a call takes, so this stands for its time.
    var listed = 0
    bytes = sim.bytes_allocated(() => { listed = detector.open_episodes().size })
    expect listed <= 2 and bytes <= 1000
  }

  expect returned + detector.finish().size == 5030
}
