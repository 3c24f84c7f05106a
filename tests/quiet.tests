// Worked examples of quiet stretches.

import bursts { BadStretch, NegativeCount }
import ./runs { Run, show_episodes, show_hits }

// A quiet stretch can't take a stream past this many ticks.
const max_ticks = 1 << 47

test "a burst is reported by the sleep after it" {
  var run = Run([(3, 10)])
  run.feed([0, 0, 10])
  episode = "0..5 x3 (0..3 10/10)"
  run.feed_quiet(1000)
  expect run.returned == episode
  expect run.detector.open_episodes().is_empty() and run.detector.ticks() == 1003
  expect run.finish() == ("0..3 10/10, 1..4 10/10, 2..5 10/10", episode)
}

test "tick numbers can be clock times" {
  var run = Run([(2, 10)])
  run.feed_quiet(1_800_000_000_000)
  expect run.returned == ""
  run.feed([6, 6])
  expect run.finish().0 == "1800000000000..1800000000002 12/10"
}

test "a window can reach back into a stretch" {
  var run = Run([(1, 5), (4, 8)])
  run.feed([4, 4])
  run.feed_quiet(100)
  expect run.returned == "0..4 x1 (0..4 8/8)"
  run.feed([9])
  expect run.episodes.size == 1
  expect run.finish()
    == ("0..4 8/8, 99..103 9/8, 102..103 9/5", "0..4 x1 (0..4 8/8), 99..103 x2 (102..103 9/5)")
}

test "a window that spans a change into a stretch is held to the highest threshold" {
  var run = Run([(3, 30)])
  run.feed([9, 9, 9])
  run.change([(3, 9)])
  run.feed_quiet(50)
  expect run.returned == ""
  run.feed([9])
  expect run.finish().0 == "51..54 9/9"
}

test "a set counts if a quiet tick saw it, and not if the stretch was empty" {
  (ticks, hits, episodes) = each(
    (1, "2..5 10/10", "2..5 x1 (2..5 10/10)"),
    (0, "0..3 19/10, 1..4 10/10", "0..4 x2 (0..3 19/10)"),
  )
  var run = Run([(3, 10)])
  run.push(9)
  run.change([(3, 50)])
  run.feed_quiet(ticks)
  run.change([(3, 10)])
  run.feed([10, 0, 0])
  expect run.finish() == (hits, episodes)
}

test "a negative count after a stretch is named by its tick, and changes nothing" {
  var run = Run([(2, 10)])
  run.feed_quiet(1_000_000)
  expect run.feed([6, 6, -1]) fails NegativeCount { tick: 1_000_002, count: -1 }
  expect run.hits.is_empty() and run.detector.ticks() == 1_000_000
  run.feed([6, 6])
  expect run.finish().0 == "1000000..1000002 12/10"
}

test "the largest counts are exact on both sides of a stretch" {
  huge = Int.max_value()
  var run = Run([(2, huge)])
  run.feed([huge, huge])
  run.feed_quiet(1_000_000_000_000)
  peak = "0..2 18446744073709551614/{huge}"
  expect run.returned == "0..3 x2 ({peak})"
  run.push(huge)
  expect run.returned == ""
  ticks = "1000000000001..1000000000003"
  last = "{ticks} {huge}/{huge}"
  expect run.finish()
    == ("{peak}, 1..3 {huge}/{huge}, {last}", "0..3 x2 ({peak}), {ticks} x1 ({last})")
}

test "a stretch can bring the stream to 2^47 ticks, and no further" {
  var run = Run([(2, 10)])
  run.feed([6, 6])
  heard = run.hits.size
  for ticks in [-1, Int.min_value(), max_ticks - 1, Int.max_value()] {
    expect run.feed_quiet(ticks) fails BadStretch { ticks }
    expect run.hits.size == heard and run.detector.ticks() == 2
  }

  episode = "0..2 x1 (0..2 12/10)"
  run.feed_quiet(max_ticks - 2)
  expect run.returned == episode
  expect run.detector.ticks() == max_ticks
  expect run.finish() == ("0..2 12/10", episode)
}

test "the other calls go on past 2^47 ticks" {
  var run = Run([(2, 10)])
  run.feed_quiet(max_ticks)
  expect run.returned == ""
  run.feed_quiet(0)
  expect run.returned == ""
  expect run.feed_quiet(1) fails BadStretch { ticks: 1 }
  expect run.detector.push(6).is_empty()
  run.change([(2, 11)])
  run.feed([6] + [0; 40])
  expect run.feed_quiet(0) fails BadStretch { ticks: 0 }
  expect run.finish().0 == "{max_ticks}..{max_ticks + 2} 12/11"
}

expect "{BadStretch { ticks: -1 }}" == "the number of quiet ticks is negative: -1"

expect "{BadStretch { ticks: 9 }}"
  == "9 more quiet ticks would leave the stream with over 140737488355328"

test "a hit that's waiting for its node is told of by an empty stretch, but not by a refused one" {
  var run = Run([(10, 10)])
  run.feed([1; 10])
  expect run.feed_quiet(each(-1, max_ticks)) fails BadStretch { .. }
  expect run.hits.is_empty()
  run.feed_quiet(0)
  expect run.returned == ""
  expect show_hits(run.hits) == "0..10 10/10"
}

test "a short stretch leaves an episode open while a later hit could overlap it" {
  var run = Run([(3, 10)])
  run.feed([0, 0, 10])
  run.feed_quiet(3)
  expect run.returned == ""
  expect show_episodes(run.detector.open_episodes()) == "0..5 x3 (0..3 10/10)"
  if each(false, true) { run.push(10) } else { run.feed([10]) }
  expect run.finish() == ("0..3 10/10, 1..4 10/10, 2..5 10/10, 4..7 10/10", "0..7 x4 (0..3 10/10)")
}

test "a stretch returns an episode as soon as no later hit could overlap it" {
  var run = Run([(3, 10)])
  run.feed([0, 0, 10])
  run.feed_quiet(4)
  expect run.returned == "0..5 x3 (0..3 10/10)"
  run.feed([10])
  expect run.finish().1 == "0..5 x3 (0..3 10/10), 5..8 x1 (5..8 10/10)"
}

test "a dropped length neither holds an episode back nor slows a stretch" {
  var run = Run([(1, 5), (1 << 47, 99)])
  run.feed([9])
  run.change([(1, 5)])
  run.feed_quiet(each(1, max_ticks - 1))
  expect run.returned == "0..1 x1 (0..1 9/5)"
}

test "a length that's added after a stretch doesn't reach back into it" {
  var run = Run([(1, 99)])
  run.feed_quiet(1_000_000)
  expect run.returned == ""
  run.change([(3000, 9)])
  run.feed([9])
  run.feed_quiet(1 << 40)
  expect run.returned == "1000000..1003000 x1 (1000000..1003000 9/9)"
}

test "a window that's longer than a batch's pieces is followed to its end" {
  var run = Run([(10_000, 9)])
  run.feed_quiet(9_999)
  expect run.returned == ""
  run.feed([9])
  run.feed_quiet(1 << 40)
  expect run.returned == "0..19999 x10000 (0..10000 9/9)"
  expect run.detector.ticks() == 10_000 + (1 << 40)
}

test "the README's clock times" {
  var run = Run([(2, 10)])
  run.feed_quiet(1_800_000_000_000)
  expect run.returned == ""
  run.feed([6, 6])
  ticks = "1800000000000..1800000000002"
  run.feed_quiet(86_400_000)
  expect run.returned == "{ticks} x1 ({ticks} 12/10)"
}
