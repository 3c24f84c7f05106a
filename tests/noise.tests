// Episodes that have been returned mustn't go on costing time or memory.

import bursts { Detector, Episode, Threshold }
import random
import sim
import tasks
import ./runs { show_episodes }

const day = 86_400
const spike = Threshold { length: 1, count: 50 }

test "a month of listing the open episodes is cheap after a noisy day" {
  set_time_limit(120s)
  var detector = Detector([spike, Threshold { length: day, count: 100_000_000 }]), returned = 0
  for tick in 0..3 * day {
    returned += detector.push(if tick < 5000 { 60 } else { 0 }).size
  }

  expect returned == 5000 and detector.open_episodes().is_empty()

  for tick in 0..30 * day {
    returned += detector.push(if tick % day == 0 { 60 } else { 0 }).size

    // A test can't see how long a call takes, so this stands for its time.
    var listed = 0
    bytes = sim.bytes_allocated(() => { listed = detector.open_episodes().size })
    expect listed <= 2 and bytes <= 1000
  }

  expect returned + detector.finish().size == 5030
}

// This is more than any of these streams needs at its worst.
const memory_limit = 400_000_000

// A test can't ask how much memory is held, so this runs the stream under a limit, and then takes
// all the rest. It returns the episodes that were still open.
fn holding_under<E: Copy>(
  bytes: Size,
  stream: concurrent fn() -> Detector fails E,
) -> List<Episode> {
  tasks.isolated(limits: tasks.Limits { memory: memory_limit }, () => {
    detector = stream()
    var rest = List<u8>()
    rest.reserve(memory_limit - bytes)
    detector.finish()
  })
}

const million = 1_000_000
const long = Threshold { length: million, count: 1 << 40 }

test "the memory of a million episodes comes back, and the stream can be noisy again" {
  set_time_limit(120s)
  is_one_stretch = each(false, true)
  again = "101000000..101000001 x1 (101000000..101000001 60/50), "
    + "101000002..101000003 x1 (101000002..101000003 70/50)"
  finished = holding_under(3 * million, () => {
    var detector = Detector([spike, long]), returned = 0
    for _ in 0..million { returned += detector.push(60).size }
    returned += detector.change_thresholds([spike]).size
    if is_one_stretch {
      returned += detector.feed_quiet(100 * million).size
    } else {
      for _ in 0..100 * million { returned += detector.push(0).size }
    }

    expect returned == million and detector.open_episodes().is_empty()
    expect detector.change_thresholds([spike, long]).is_empty()
    expect detector.feed([60, 0, 70]).is_empty() and detector.flush().is_empty()
    expect show_episodes(detector.open_episodes()) == again
    detector
  })

  expect show_episodes(finished) == again
}

// Takes this many ticks with the same count, by a drawn mix of calls. After that, listing the open
// episodes should only cost as much as the list itself.
fn give(edit detector: Detector, count: Int, ticks: Size, edit rng: random.Rng) {
  (until, largest) = (detector.ticks() + ticks, 2 << rng.below(17))
  while detector.ticks() < until {
    size = min(rng.below(largest), until - detector.ticks())
    match rng.below(4) {
      0 => for _ in 0..size { _ = detector.push(count) }
      1 if count == 0 => _ = detector.feed_quiet(size)
      2 => _ = detector.flush()
      else => _ = detector.feed(List.filled(size, count))
    }
  }

  var listed = 0
  bytes = sim.bytes_allocated(() => { listed = detector.open_episodes().size })
  expect bytes <= 100 * listed + 500
}

// What becomes of the long length that holds a spell's episodes open. If it's `absent`, only a
// batch can hold them.
type Holder = stays | is_dropped | joins_them | absent

test "a noisy spell leaves no cost behind, however its episodes come and go" (
  holder: Holder,
  leaves_some_open: Bool,
  seed: u64,
) {
  set_time_limit(120s)

  // These episodes take over 2 MB, and the long length's history under half of that.
  spell = 30_000
  both = [spike, Threshold { length: spell, count: 100 * spell }]
  open = holding_under(million, () => {
    var rng = random.new(seed), detector = Detector(both)
    if holder == :absent { _ = detector.change_thresholds([spike]) }
    give(edit detector, 60, spell, edit rng)
    if holder == :is_dropped { _ = detector.change_thresholds([spike]) }
    if holder == :joins_them { give(edit detector, 100 * spell, 1, edit rng) }
    for _ in 0..5 {
      give(edit detector, 0, spell / 2, edit rng)
      if leaves_some_open { give(edit detector, 60, 1, edit rng) }
    }

    detector
  })

  expect open.size <= 3
}
