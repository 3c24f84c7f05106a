// Compares each call of a Detector with the model: which hits it reports, and which episodes it
// returns or leaves open.

import bursts { Detector, Episode, Hit, Threshold }
import random
import ./model { Change, Progress }
import ./scripts { Call, Choice, any_choice }
import ./streams { Stream, hour }

// Plays a stream by the calls that are chosen, and flushes at its end.
fn expect_like_model(stream: Stream, choose: fn() -> Choice) {
  expect_calls_like_model(stream, scripts.calls_for(stream, choose))
}

// The calls have to make up the whole stream.
fn expect_calls_like_model(stream: Stream, calls: [Call]) {
  var detector = Detector(stream.thresholds), returned = List<Episode>()
  var expected = Expected(stream)
  for call in calls {
    var heard = List<Hit>()
    returned += make(call, edit detector, hit => heard.push(hit))
    due = expected.advance(call)
    open = detector.open_episodes()

    expect detector.ticks() == expected.progress.now
    expect model.in_order(heard) == due
    expect returned == expected.final_episodes()
    expect returned + open == expected.episodes
    expect open.all(episode => expected.may_still_be_open(episode))
    if expected.is_long_stretch(call) { expect open.is_empty() }
  }

  var heard = List<Hit>()
  returned += detector.finish(hit => heard.push(hit))
  expect model.in_order(heard) == expected.advance(:flush)
  expect returned == expected.episodes
  expect expected.future.is_empty()
}

fn make(call: Call, edit detector: Detector, on_hit: fn(Hit)) -> List<Episode> {
  match call {
    :push(count) => detector.push(count, on_hit)
    :feed(counts) => detector.feed(counts, on_hit)
    :quiet(ticks) => detector.feed_quiet(ticks, on_hit)
    :flush => detector.flush(on_hit)
    :change(thresholds) => detector.change_thresholds(thresholds, on_hit)
  }
}

// What the model says of a stream, after the calls so far. It never sees the detector.
type Expected {
  first: List<Threshold>,
  changes: List<Change> = [],
  progress: Progress = Progress {},
  // Each of the stream's hits is in one of these: it hasn't ended yet, it's waiting for its
  // length's next check, or it has been reported.
  future: Deque<Hit>,
  waiting: List<Hit> = [],
  reported: List<Hit> = [],
  // The episodes of the hits that have been reported.
  episodes: List<Episode> = [],
}

fn Expected.new(stream: Stream) -> Expected {
  hits = model.hits(stream.thresholds, stream.counts, stream.changes)
  Expected { first: stream.thresholds, future: Deque.of(hits.sorted_by(hit => hit.end)) }
}

// Moves on by one call, and returns the hits that the call should report, in order.
fn Expected.advance(edit self, call: Call) -> List<Hit> {
  @progress.now += call.ticks()
  if call.flushes() { @progress.flushed = @progress.now }
  if call is :change(thresholds) { @changes.push(Change { tick: @progress.now, thresholds }) }

  progress = @progress
  while not @future.is_empty() and @future[0].end <= progress.now {
    @waiting.push(@future.remove(0))
  }

  due = @waiting.filter(hit => hit.end <= progress.checked(hit.length()))
  if not due.is_empty() {
    @waiting.retain(hit => hit.end > progress.checked(hit.length()))
    @reported += due
    @episodes = model.gather(@reported)
  }

  model.in_order(due)
}

fn Expected.final_episodes(self) -> List<Episode> {
  @episodes.filter(episode => @progress.is_final(episode, @first, @changes))
}

// An episode is returned within 256 ticks, plus the longest length at its last tick, of its end.
fn Expected.may_still_be_open(self, episode: Episode) -> Bool {
  model.in_force(@first, @changes, episode.end - 1)
    .any(watched => @progress.now < episode.end + watched.length + 256)
}

// Whether the call just made was a quiet stretch of at least twice the longest length.
fn Expected.is_long_stretch(self, call: Call) -> Bool {
  call is :quiet(ticks)
    and model.in_force(@first, @changes, @progress.now).all(watched => ticks >= 2 * watched.length)
}

test "each call does what the model does, on a short stream" (seed: u64) {
  var rng = random.new(seed)
  stream = streams.draw(edit rng)
  expect_like_model(stream, () => any_choice(edit rng))
}

// The other tests flush first, which leaves `finish` no hits to report.
test "each call does what the model does, on small batches that finish without a flush" (
  seed: u64,
) {
  var rng = random.new(seed), calls = List<Call>()
  stream = streams.draw(edit rng)
  for batch in streams.batches(stream.counts, edit rng) {
    calls.push(:feed(batch))
    if rng.chance(0.2) { calls.push(:flush) }
  }

  expect_calls_like_model(stream, calls)
}

test "each call does what the model does, on a long stream with surges" (seed: u64) {
  set_time_limit(120s)
  var rng = random.new(seed)
  stream = streams.draw_surges(edit rng)
  expect_like_model(stream, () => any_choice(edit rng))
}

test "a window that only just qualifies is found on time, wherever it lies" {
  set_time_limit(120s)
  length = each(2, 3, 6, 7, 11, 13, 14, 20, 25, 26, 49, 50, 130, 200, 201, 202, 393, 394)
  choice = each(Choice.push, Choice.feed(1000))

  // A flush moves the nodes against the history's grains. A late one gets past the stream's start,
  // which has code of its own.
  flush_at = each(0, 400, 401, 404)
  for delay in [0, 1, 7, 8, 9, 15, 16, 17, 249, 250, 251, 252, 253, 254, 255, 256, 257, 330] {
    start = flush_at + delay
    counts = List.filled_by(start + length + 260, tick => {
      Int(tick == start or tick == start + length - 1)
    })

    thresholds = [length - 1, length].map(own => Threshold { length: own, count: 2 })
    var opening = Deque.of([Choice.feed(flush_at), Choice.flush])
    expect_like_model(Stream { thresholds, counts }, () => opening.pop_front() else choice)
  }
}

test "each call does what the model does, on hours of ticks in large batches" (seed: u64) {
  set_time_limit(120s)
  var rng = random.new(seed)
  stream = streams.draw_hours(edit rng)
  expect_like_model(stream, () => {
    if rng.chance(0.05) { Choice.feed(rng.below(4 * hour)) } else { any_choice(edit rng) }
  })
}

test "an hour that only just qualifies is found on time, on either side of a batch's pieces" {
  set_time_limit(120s)
  piece = 4096
  end = each(piece, piece + 1, 2 * piece - 1, 2 * piece, 2 * piece + 1)
  choice = each(Choice.push, Choice.feed(piece + 1), Choice.feed(3 * piece))
  counts = List.filled_by(end + hour + 260, tick => Int(tick == end - hour or tick == end - 1))
  thresholds = [hour - 1, hour].map(length => Threshold { length, count: 2 })
  expect_like_model(Stream { thresholds, counts }, () => choice)
}

const wide = 1 << 31

test "hits that only touch stay apart, however large their totals" {
  count = each(1, wide - 2, wide - 1, wide, 1 << 40)
  choice = each(Choice.push, Choice.feed(40))
  thresholds = [Threshold { length: 1, count }]
  expect_like_model(Stream { thresholds, counts: List.filled(40, count) }, () => choice)
}

test "totals and thresholds on either side of 2^31 are told apart" {
  set_time_limit(120s)
  total = each(wide - 3..=wide + 1)
  count = each(wide - 3, wide - 2, wide - 1, wide, wide + 1, 1 << 40)
  length = each(1, 2, 30)

  // The total comes in one tick or two: first of all, inside a row of ticks, or at a row's end.
  for place in [0, 5, 46, 47] {
    for last_part in [0, 1, total / 2] {
      var counts = List.filled(80, 0)
      (counts[place], counts[place + 1]) = (total - last_part, last_part)
      stream = Stream { thresholds: [Threshold { length, count }], counts }
      for choice in [Choice.push, Choice.feed(80)] { expect_like_model(stream, () => choice) }
    }
  }
}

test "each call does what the model does, as totals keep crossing 2^31" (seed: u64) {
  set_time_limit(120s)
  var rng = random.new(seed)
  stream = streams.draw_near_overflow(edit rng)
  expect_like_model(stream, () => any_choice(edit rng))
}

test "each call does what the model does, as a short stream's thresholds change" (seed: u64) {
  var rng = random.new(seed)
  stream = streams.with_changes(streams.draw(edit rng), edit rng)
  expect_like_model(stream, () => any_choice(edit rng))
}

test "each call does what the model does, as thresholds change among surges or huge totals" (
  seed: u64,
) {
  set_time_limit(120s)
  var rng = random.new(seed)
  plain = if rng.chance(0.7) {
    streams.draw_surges(edit rng)
  } else {
    streams.draw_near_overflow(edit rng)
  }

  expect_like_model(streams.with_changes(plain, edit rng), () => any_choice(edit rng))
}

test "each call does what the model does, as thresholds change over hours" (seed: u64) {
  set_time_limit(120s)
  var rng = random.new(seed)
  stream = streams.with_changes(streams.draw_hours(edit rng), edit rng)
  expect_like_model(stream, () => {
    if rng.chance(0.05) { Choice.feed(rng.below(4 * hour)) } else { any_choice(edit rng) }
  })
}

test "an added length's first window is found on time, however little history there is" {
  set_time_limit(120s)
  length = each(30, 385, 386, 410, 700, 1500)
  count = each(1, wide)
  choice = each(Choice.push, Choice.feed(1000))
  for tick in [1, 399, 900, 1100, 1300] {
    // The window that starts a tick sooner reaches the threshold too, but wasn't watched.
    counts = List.filled_by(tick + length + 300, at => if at == tick { count } else { 0 })
    added = [length - 1, length].map(own => Threshold { length: own, count })
    changes: List<Change> = [Change { tick, thresholds: added }]
    expect_like_model(
      Stream { thresholds: [Threshold { length: 1, count }], counts, changes },
      () => choice,
    )
  }
}

test "each call does what the model does, on a stream that sleeps" (seed: u64) {
  set_time_limit(120s)
  var rng = random.new(seed)
  plain = match rng.below(10) {
    0 => streams.draw_near_overflow(edit rng)
    1..=3 => streams.draw_surges(edit rng)
    else => streams.draw(edit rng)
  }

  var stream = streams.with_sleeps(plain, edit rng)
  if rng.chance(0.5) { stream = streams.with_changes(stream, edit rng) }
  expect_like_model(stream, () => {
    if rng.chance(0.1) { Choice.quiet(rng.below(2 << rng.below(20))) } else { any_choice(edit rng) }
  })
}

test "the windows on either side of a stretch are found, however much of it is skipped" {
  set_time_limit(120s)
  length = each(1, 2, 25, 26, 385, 386)
  count = each(1, wide)
  choice = each(Choice.push, Choice.feed(1000))
  thresholds = [Threshold { length, count }]

  // The skipping starts 400 ticks after the longest length.
  for ticks in [length - 1, length, 2 * length - 2, length + 400, length + 401, length + 1000] {
    burst = List.filled(length - 1, 0) + [count]
    counts = burst + List.filled(ticks, 0) + [count] + List.filled(20, 0)
    var opening = Deque.of([Choice.feed(length), Choice.quiet(ticks)])
    expect_like_model(Stream { thresholds, counts }, () => opening.pop_front() else choice)
  }
}
