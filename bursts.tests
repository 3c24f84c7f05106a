import random
import ./tests/model
import ./tests/runs { Run, show_episodes, show_hits }
import ./tests/sets { set_of }

test "the README's first example" {
  var run = Run([(1, 50), (4, 80)])
  for count in [2, 60, 1, 0, 3, 1, 20, 25, 30, 25, 10, 0] { run.push(count) }
  expect run.finish()
    == ("1..2 60/50, 6..10 100/80, 7..11 90/80", "1..2 x1 (1..2 60/50), 6..11 x2 (6..10 100/80)")
}

expect Detector([]) fails :empty
expect Detector(set_of([(0, 1)])) fails :bad_length(_)
expect Detector(set_of([(Int.max_value(), 1)])) fails :bad_length(_)
expect Detector(set_of([(1, 0)])) fails :bad_count(_)
expect Detector(set_of([(3, 5), (1, 5), (3, 6)])) fails :repeated_length(3)

test "the longest window that's allowed is 2^47 ticks" {
  expect Detector(set_of([(1 << 47, 1)])).finish().is_empty()
  expect Detector(set_of([((1 << 47) + 1, 1)])) fails :bad_length(_)
}

test "of several bad thresholds or counts, the failure names the first" {
  expect Detector(set_of([(9, 0), (0, 1), (2, -1)])) fails :bad_count(Threshold { length: 9, .. })

  expect Detector(set_of([(9, 1), (9, 2), (0, 1)])) fails :repeated_length(9)
  var detector = Detector(set_of([(1, 5)]))
  expect detector.feed([0, -1, 0, -7]) fails NegativeCount { tick: 1, count: -1 }
}

fn refusal_of(pairs: [(Int, Int)]) -> Text? {
  _ = Detector(set_of(pairs)) catch e { return "{e}" }
  none
}

test "a refused set says why, even if it's bad in two ways" {
  expect refusal_of([]) == "there are no thresholds to watch"
  expect refusal_of([(0, 0)]) == "a window's length must be from 1 to 140737488355328, not 0"
  expect refusal_of([(3, 5), (3, 0)]) == "the threshold for length 3 must be at least 1, not 0"
  expect refusal_of([(3, 5), (3, 6)]) == "length 3 has more than one threshold"
}

expect "{BadThresholds.bad_count(Threshold { length: 7, count: 0 })}"
  == "the threshold for length 7 must be at least 1, not 0"

expect "{NegativeCount { tick: 2, count: -9 }}" == "the count for tick 2 is negative: -9"

test "a batch with a negative count changes nothing" {
  var detector = Detector(set_of([(1, 5)]))
  expect detector.push(0).is_empty()
  expect detector.feed([9, -2]) fails NegativeCount { tick: 2, count: -2 }
  expect detector.ticks() == 1
  expect detector.finish().is_empty()
}

test "a negative count is refused at any tick, and changes nothing" {
  count = each(-1, -(1 << 32), Int.min_value())
  var detector = Detector(set_of([(2, 3)]))
  for tick in 0..40 {
    expect detector.push(count) fails NegativeCount { tick, count }
    expect detector.push(1).is_empty()
  }

  expect detector.ticks() == 40 and detector.finish().is_empty()
}

test "an episode keeps a huge peak after the totals are small again" {
  huge = Int.max_value()
  var detector = Detector(set_of([(2, 1)]))
  expect detector.feed([huge, huge]).is_empty()
  for _ in 0..2000 { expect detector.push(1).is_empty() }
  peak = Hit { start: 0, end: 2, total: i128(huge) * 2, threshold: 1 }
  expect detector.finish() == [Episode { start: 0, end: 2002, hit_count: 2001, peak }]
}

test "a window has to fit inside the stream" {
  var detector = Detector(set_of([(3, 1), (levels.max_length, 1)]))
  expect detector.feed([9, 9]).is_empty()
  expect detector.finish().is_empty()
}

test "a flush leaves an episode open while a longer window could join it" {
  var detector = Detector(set_of([(1, 5), (4, 11)]))
  expect detector.feed([5, 0, 0]).is_empty() and detector.flush().is_empty()
  expect detector.open_episodes().map(episode => (episode.start, episode.end)) == [(0, 1)]

  peak = Hit { start: 3, end: 4, total: 6, threshold: 5 }
  expect detector.feed([6, 0, 0]).is_empty()
  expect detector.push(0) == [Episode { start: 0, end: 4, hit_count: 3, peak }]
  expect detector.finish().is_empty()
}

test "listing the open episodes neither flushes nor takes them" {
  var run = Run([(10, 10)])
  run.feed([1; 10])
  expect run.detector.open_episodes().is_empty() and run.hits.is_empty()
  run.flush()
  (window, episode) = ("0..10 10/10", "0..10 x1 (0..10 10/10)")
  expect show_hits(run.hits) == window and run.episodes.is_empty()
  for _ in 0..2 {
    expect show_episodes(run.detector.open_episodes()) == episode
  }

  expect run.finish() == (window, episode)
}

test "the largest counts and thresholds don't overflow" {
  huge = Int.max_value()
  var detector = Detector(set_of([(2, huge), (3, huge)]))
  expect detector.feed([huge; 4]).is_empty()
  peak = Hit { start: 0, end: 3, total: i128(huge) * 3, threshold: huge }
  expect detector.finish() == [Episode { start: 0, end: 4, hit_count: 5, peak }]
}

test "without a flush, hits and episodes still come promptly" {
  length = each(1, 4, 5, 8, 14, 100, 386, 3000)
  delay = min(length, 256)
  var detector = Detector(set_of([(length, 1)])), ends = List<Int>(), closed = List<Episode>()
  for tick in 0..length * 4 {
    closed += detector.push(Int(tick == length - 1), found => {
      expect tick + 1 - found.end < delay
      ends.push(found.end)
    })

    episode_end = length * 2 - 1
    if tick + 1 >= episode_end + length + delay { expect closed.size == 1 }
  }

  expect ends.size == length
}

test "it agrees with the model on hundreds of lengths, and on long ones, in one large batch" {
  set_time_limit(120s)
  lengths = each(List.filled_by(200, at => at + 1), [385, 386, 769, 770, 1793, 1794])
  thresholds = set_of(lengths.map(length => (length, length + length.isqrt() + 3)))
  var rng = random.new(7)
  counts = List.filled_by(2500, tick => rng.below(3) + if tick % 900 == 500 { 20 } else { 0 })

  var detector = Detector(thresholds), hits = List<Hit>()
  var closed = detector.feed(counts, found => hits.push(found))
  closed += detector.finish(found => hits.push(found))
  expect model.in_order(hits) == model.hits(thresholds, counts)
  expect closed == model.gather(hits)
  expect Set.of(hits.map(found => found.length())) == Set.of(lengths)
}
