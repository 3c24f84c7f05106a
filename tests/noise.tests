// Episodes that have been returned mustn't go on costing time or memory.

import bursts { Detector, Episode, Threshold }
import sim
import tasks
import ./runs { show_episodes }

const day = 86_400
const spike = Threshold { length: 1, count: 50 }

test "a month of listing the open episodes is cheap after a noisy day" {
  set_time_limit(120s)
  var detector = Detector([spike, Threshold { length: day, count: 100_000_000 }]), returned = 0
  for tick in 0..3 * day {
    returned += detector.push(if tick < 5000 { 60 } else { 0 }).size
  }

  expect returned == 5000 and detector.open_episodes().is_empty()

  for tick in 0..30 * day {
    returned += detector.push(if tick % day == 0 { 60 } else { 0 }).size

    // A test can't see how long a call takes, so this stands for its time.
    var listed = 0
    bytes = sim.bytes_allocated(() => { listed = detector.open_episodes().size })
    expect listed <= 2 and bytes <= 1000
  }

  expect returned + detector.finish().size == 5030
}

// This is more than any of these streams needs at its worst.
const memory_limit = 400_000_000

// A test can't ask how much memory is held, so this runs the stream under a limit, and then takes
// all the rest. It returns the episodes that were still open.
fn holding_under<E: Copy>(
  bytes: Size,
  stream: concurrent fn() -> Detector fails E,
) -> List<Episode> {
  tasks.isolated(limits: tasks.Limits { memory: memory_limit }, () => {
    detector = stream()
    var rest = List<u8>()
    rest.reserve(memory_limit - bytes)
    detector.finish()
  })
}

const million = 1_000_000
const long = Threshold { length: million, count: 1 << 40 }

test "the memory of a million episodes comes back, and the stream can be noisy again" {
  set_time_limit(120s)
  is_one_stretch = each(false, true)
  again = "101000000..101000001 x1 (101000000..101000001 60/50), "
    + "101000002..101000003 x1 (101000002..101000003 70/50)"
  finished = holding_under(3 * million, () => {
    var detector = Detector([spike, long]), returned = 0
    for _ in 0..million { returned += detector.push(60).size }
    returned += detector.change_thresholds([spike]).size
    if is_one_stretch {
      returned += detector.feed_quiet(100 * million).size
    } else {
      for _ in 0..100 * million { returned += detector.push(0).size }
    }

    expect returned == million and detector.open_episodes().is_empty()
    expect detector.change_thresholds([spike, long]).is_empty()
    expect detector.feed([60, 0, 70]).is_empty() and detector.flush().is_empty()
    expect show_episodes(detector.open_episodes()) == again
    detector
  })

  expect show_episodes(finished) == again
}
