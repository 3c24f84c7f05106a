// Compares each call of a Detector with the model: which hits it reports, and which episodes it
// returns or leaves open.

import bursts { Detector, Episode, Hit, Threshold }
import random
import ./model { Change, Progress }
import ./streams { Stream, hour }

// `quiet` takes the zeros that come next, up to some number of them.
type Call = push | feed(Size) | quiet(Size) | flush

fn any_call(edit rng: random.Rng) -> Call {
  match rng.below(60) {
    0 => :flush
    1..=3 => :feed(rng.below(2 << rng.below(10)))
    else => :push
  }
}

fn expect_like_model(stream: Stream, next_call: fn() -> Call) {
  (thresholds, counts) = (stream.thresholds, stream.counts)
  var future = Deque.of(model.hits(thresholds, counts, stream.changes).sorted_by(hit => hit.end))
  var waiting = List<Hit>(), found = List<Hit>(), episodes = List<Episode>(), progress = Progress {}
  var detector = Detector(thresholds), closed = List<Episode>(), made = List<Change>()
  while progress.flushed < counts.size or made.size < stream.changes.size {
    var heard = List<Hit>()
    change = stream.changes.get(made.size)
    until = change?.tick else counts.size
    call = if progress.now < until { next_call() } else { Call.flush }
    match call {
      :push => {
        closed += detector.push(counts[progress.now], hit => heard.push(hit))
        progress.now += 1
      }
      :feed(size) => {
        batch = counts[progress.now..until].first_items(size)
        closed += detector.feed(batch, hit => heard.push(hit))
        progress.now += batch.size
      }
      :quiet(most) => {
        ahead = counts[progress.now..until].first_items(most)
        ticks = ahead.find_where(count => count != 0) else ahead.size
        closed += detector.feed_quiet(ticks, hit => heard.push(hit))
        progress.now += ticks
        progress.flushed = progress.now
        if model.in_force(thresholds, made, progress.now).all(each => ticks >= 2 * each.length) {
          expect detector.open_episodes().is_empty()
        }
      }
      :flush => {
        if change is some(due) and due.tick == progress.now {
          closed += detector.change_thresholds(due.thresholds, hit => heard.push(hit))
          made.push(due)
        } else {
          closed += detector.flush(hit => heard.push(hit))
        }

        progress.flushed = progress.now
      }
    }

    while not future.is_empty() and future[0].end <= progress.now { waiting.push(future.remove(0)) }
    due = waiting.filter(hit => hit.end <= progress.checked(hit.length()))
    if not due.is_empty() {
      waiting.retain(hit => hit.end > progress.checked(hit.length()))
      found += due
      episodes = model.gather(found)
    }

    expect detector.ticks() == progress.now
    expect model.in_order(heard) == model.in_order(due)
    expect closed == episodes.filter(episode => progress.is_final(episode, thresholds, made))
    expect closed + detector.open_episodes() == episodes
    for episode in episodes[closed.size..] {
      expect model.in_force(thresholds, made, episode.end - 1)
        .any(watched => progress.now < episode.end + watched.length + 256)
    }
  }

  expect closed + detector.finish() == episodes
}

test "each call does what the model does, on a short stream" (seed: u64) {
  var rng = random.new(seed)
  stream = streams.draw(edit rng)
  expect_like_model(stream, () => any_call(edit rng))
}

test "each call does what the model does, on a long stream with surges" (seed: u64) {
  set_time_limit(120s)
  var rng = random.new(seed)
  stream = streams.draw_surges(edit rng)
  expect_like_model(stream, () => any_call(edit rng))
}

test "a window that only just qualifies is found on time, wherever it lies" {
  set_time_limit(120s)
  length = each(2, 3, 6, 7, 11, 13, 14, 20, 25, 26, 49, 50, 130, 200, 201, 202, 393, 394)
  call = each(Call.push, Call.feed(1000))

  // A flush moves the nodes against the history's grains. A late one gets past the stream's start,
  // which has code of its own.
  flush_at = each(0, 400, 401, 404)
  for delay in [0, 1, 7, 8, 9, 15, 16, 17, 249, 250, 251, 252, 253, 254, 255, 256, 257, 330] {
    start = flush_at + delay
    counts = List.filled_by(start + length + 260, tick => {
      Int(tick == start or tick == start + length - 1)
    })

    thresholds = [length - 1, length].map(own => Threshold { length: own, count: 2 })
    var opening = Deque.of([Call.feed(flush_at), Call.flush])
    expect_like_model(Stream { thresholds, counts }, () => opening.pop_front() else call)
  }
}

test "each call does what the model does, on hours of ticks in large batches" (seed: u64) {
  set_time_limit(120s)
  var rng = random.new(seed)
  stream = streams.draw_hours(edit rng)
  expect_like_model(stream, () => {
    if rng.chance(0.05) { Call.feed(rng.below(4 * hour)) } else { any_call(edit rng) }
  })
}

test "an hour that only just qualifies is found on time, on either side of a batch's pieces" {
  set_time_limit(120s)
  piece = 4096
  end = each(piece, piece + 1, 2 * piece - 1, 2 * piece, 2 * piece + 1)
  call = each(Call.push, Call.feed(piece + 1), Call.feed(3 * piece))
  counts = List.filled_by(end + hour + 260, tick => Int(tick == end - hour or tick == end - 1))
  thresholds = [hour - 1, hour].map(length => Threshold { length, count: 2 })
  expect_like_model(Stream { thresholds, counts }, () => call)
}

const wide = 1 << 31

test "hits that only touch stay apart, however large their totals" {
  count = each(1, wide - 2, wide - 1, wide, 1 << 40)
  call = each(Call.push, Call.feed(40))
  thresholds = [Threshold { length: 1, count }]
  expect_like_model(Stream { thresholds, counts: List.filled(40, count) }, () => call)
}

test "totals and thresholds on either side of 2^31 are told apart" {
  set_time_limit(120s)
  total = each(wide - 3..=wide + 1)
  count = each(wide - 3, wide - 2, wide - 1, wide, wide + 1, 1 << 40)
  length = each(1, 2, 30)

  // The total comes in one tick or two: first of all, inside a row of ticks, or at a row's end.
  for place in [0, 5, 46, 47] {
    for last_part in [0, 1, total / 2] {
      var counts = List.filled(80, 0)
      (counts[place], counts[place + 1]) = (total - last_part, last_part)
      stream = Stream { thresholds: [Threshold { length, count }], counts }
      for call in [Call.push, Call.feed(80)] { expect_like_model(stream, () => call) }
    }
  }
}

test "each call does what the model does, as totals keep crossing 2^31" (seed: u64) {
  set_time_limit(120s)
  var rng = random.new(seed)
  stream = streams.draw_near_overflow(edit rng)
  expect_like_model(stream, () => any_call(edit rng))
}

test "each call does what the model does, as a short stream's thresholds change" (seed: u64) {
  var rng = random.new(seed)
  stream = streams.with_changes(streams.draw(edit rng), edit rng)
  expect_like_model(stream, () => any_call(edit rng))
}

test "each call does what the model does, as thresholds change among surges or huge totals" (
  seed: u64,
) {
  set_time_limit(120s)
  var rng = random.new(seed)
  plain = if rng.chance(0.7) {
    streams.draw_surges(edit rng)
  } else {
    streams.draw_near_overflow(edit rng)
  }

  expect_like_model(streams.with_changes(plain, edit rng), () => any_call(edit rng))
}

test "each call does what the model does, as thresholds change over hours" (seed: u64) {
  set_time_limit(120s)
  var rng = random.new(seed)
  stream = streams.with_changes(streams.draw_hours(edit rng), edit rng)
  expect_like_model(stream, () => {
    if rng.chance(0.05) { Call.feed(rng.below(4 * hour)) } else { any_call(edit rng) }
  })
}

test "an added length's first window is found on time, however little history there is" {
  set_time_limit(120s)
  length = each(30, 385, 386, 410, 700, 1500)
  count = each(1, wide)
  call = each(Call.push, Call.feed(1000))
  for tick in [1, 399, 900, 1100, 1300] {
    // The window that starts a tick sooner reaches the threshold too, but wasn't watched.
    counts = List.filled_by(tick + length + 300, at => if at == tick { count } else { 0 })
    added = [length - 1, length].map(own => Threshold { length: own, count })
    changes: List<Change> = [Change { tick, thresholds: added }]
    expect_like_model(
      Stream { thresholds: [Threshold { length: 1, count }], counts, changes },
      () => call,
    )
  }
}

test "each call does what the model does, on a stream that sleeps" (seed: u64) {
  set_time_limit(120s)
  var rng = random.new(seed)
  plain = match rng.below(10) {
    0 => streams.draw_near_overflow(edit rng)
    1..=3 => streams.draw_surges(edit rng)
    else => streams.draw(edit rng)
  }

  var stream = streams.with_sleeps(plain, edit rng)
  if rng.chance(0.5) { stream = streams.with_changes(stream, edit rng) }
  expect_like_model(stream, () => {
    if rng.chance(0.1) { Call.quiet(rng.below(2 << rng.below(20))) } else { any_call(edit rng) }
  })
}

test "the windows on either side of a stretch are found, however much of it is skipped" {
  set_time_limit(120s)
  length = each(1, 2, 25, 26, 385, 386)
  count = each(1, wide)
  call = each(Call.push, Call.feed(1000))
  thresholds = [Threshold { length, count }]

  // The skipping starts 400 ticks after the longest length.
  for ticks in [length - 1, length, 2 * length - 2, length + 400, length + 401, length + 1000] {
    burst = List.filled(length - 1, 0) + [count]
    counts = burst + List.filled(ticks, 0) + [count] + List.filled(20, 0)
    var opening = Deque.of([Call.feed(length), Call.quiet(ticks)])
    expect_like_model(Stream { thresholds, counts }, () => opening.pop_front() else call)
  }
}
