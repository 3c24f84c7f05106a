// Worked examples of changing the thresholds while a stream runs.

import bursts { BadThresholds, Threshold }
import ./runs { Run, show_episodes, show_hits }

test "a lowered threshold applies once the whole window lies after the change" {
  var run = Run([(3, 30)])
  run.feed([9, 9, 9])
  run.change([(3, 10)])
  run.feed([2, 2, 2, 8])
  expect run.finish() == ("4..7 12/10", "4..7 x1 (4..7 12/10)")
}

test "a raised threshold applies at once" {
  var run = Run([(2, 10)])
  run.feed([0, 6, 6])
  run.change([(2, 20)])
  expect show_hits(run.hits) == "1..3 12/10"
  run.feed([6, 14])
  expect run.finish() == ("1..3 12/10, 3..5 20/20", "1..3 x1 (1..3 12/10), 3..5 x1 (3..5 20/20)")
}

test "an episode carries on across a change" {
  var run = Run([(2, 10)])
  run.feed([0, 9, 9])
  run.change([(2, 20)])
  expect run.episodes.is_empty()
  run.feed([15, 15])
  expect run.finish() == ("1..3 18/10, 2..4 24/20, 3..5 30/20", "1..5 x3 (1..3 18/10)")
}

test "a tie across a change goes to the hit that starts first" {
  (count, peak) = each((30, "0..2 20/10"), (31, "1..3 41/20"))
  var run = Run([(2, 10)])
  run.feed([10, 10])
  run.change([(2, 20)])
  run.push(count)
  expect run.finish() == ("0..2 20/10, 1..3 {10 + count}/20", "0..3 x2 ({peak})")
}

test "a window that spans several changes is held to the highest" {
  var run = Run([(4, 8)])
  run.feed([3, 3])
  run.change([(4, 100)])
  run.feed([3])
  run.change([(4, 8)])
  run.feed([3; 5])
  expect run.finish() == ("3..7 12/8, 4..8 12/8", "3..8 x2 (3..7 12/8)")
}

test "a length has to be watched at each tick of its window" {
  var run = Run([(2, 10)])
  run.feed([5, 5])
  run.change([(3, 12)])
  run.feed([5; 4])
  expect run.finish()
    == ("0..2 10/10, 2..5 15/12, 3..6 15/12", "0..2 x1 (0..2 10/10), 2..6 x2 (2..5 15/12)")
}

test "a set that no tick saw has no effect" {
  var run = Run([(2, 10)])
  run.feed([5])
  run.change([(7, 1)])
  run.change([(2, 10)])
  run.feed([5, 5])
  expect run.finish() == ("0..2 10/10, 1..3 10/10", "0..3 x2 (0..2 10/10)")
}

test "even the first set has no effect if no tick saw it" {
  var run = Run([(1, 1), (2, 99)])
  run.change([(2, 10)])
  run.feed([5, 5])
  expect run.finish() == ("0..2 10/10", "0..2 x1 (0..2 10/10)")
}

test "a set that no tick saw doesn't let an episode go" {
  var run = Run([(1, 5), (4, 11)])
  run.feed([5, 0, 0])
  run.change([(1, 5)])
  expect run.detector.flush().is_empty() and run.detector.feed([]).is_empty()
  run.change([(1, 5), (4, 11)])
  run.feed([6])
  expect run.finish() == ("0..1 5/5, 0..4 11/11, 3..4 6/5", "0..4 x3 (3..4 6/5)")
}

test "a refused set changes nothing, and doesn't flush" {
  var run = Run([(2, 10)])
  run.feed([6, 6])
  heard = run.hits.size
  expect run.change([]) fails BadThresholds.empty
  expect run.change([(2, 50), (0, 5)]) fails BadThresholds.bad_length(Threshold {
    length: 0,
    count: 5,
  })

  expect run.change([(2, 50), (3, 0)]) fails BadThresholds.bad_count(Threshold {
    length: 3,
    count: 0,
  })

  expect run.change([(2, 50), (2, 60)]) fails BadThresholds.repeated_length(2)
  expect run.hits.size == heard
  run.feed([6])
  expect run.finish() == ("0..2 12/10, 1..3 12/10", "0..3 x2 (0..2 12/10)")
}

test "a hit that's waiting for its node is told of by a change, but not by a refused one" {
  var run = Run([(10, 10)])
  run.feed([1; 10])
  expect run.change([]) fails BadThresholds.empty
  expect run.hits.is_empty()
  run.change([(10, 99)])
  expect show_hits(run.hits) == "0..10 10/10"
}

test "a dropped length stops holding episodes back" {
  var run = Run([(1, 5), (1_000_000, 1_000_000)])
  run.feed([9] + [0; 9])
  run.change([(1, 5)])
  run.feed([9] + [0; 257])
  episodes = "0..1 x1 (0..1 9/5), 10..11 x1 (10..11 9/5)"
  expect show_episodes(run.episodes) == episodes
  expect run.finish() == ("0..1 9/5, 10..11 9/5", episodes)
}

test "an added length doesn't hold back an episode that ended before it" {
  var run = Run([(1, 5), (20, 99)])
  run.feed([9])
  run.change([(1, 5), (20, 99), (1 << 47, 1)])
  run.feed([0; 20 + 256])
  expect show_episodes(run.episodes) == "0..1 x1 (0..1 9/5)"
}

test "an added length may be longer than all the history that's kept" {
  var run = Run([(1, 5)])
  run.feed([1; 9000])
  run.change([(2990, 9999), (3000, 3000)])
  run.feed([1; 3001])
  expect run.finish()
    == ("9000..12000 3000/3000, 9001..12001 3000/3000", "9000..12001 x2 (9000..12000 3000/3000)")
}

test "the README's day and night" {
  var run = Run([(1, 50), (4, 80)])
  run.feed([10, 12, 9, 11])
  run.change([(1, 15), (4, 24)])
  run.feed([2, 1, 2, 2, 8, 9, 8, 1])
  expect run.finish() == ("7..11 27/24, 8..12 26/24", "7..12 x2 (7..11 27/24)")
}
