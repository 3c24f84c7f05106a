import random
import ../tests/model
import ../tests/streams

fn Tree.hits_from(edit self, counts: [Int]) -> List<Hit> {
  var open = OpenEpisodes(), hits = List<Hit>()
  @extend(counts, edit open, hit => hits.push(hit))
  hits
}

fn Tree.hits_from_flush(edit self) -> List<Hit> {
  var open = OpenEpisodes(), hits = List<Hit>()
  @flush(edit open, hit => hits.push(hit))
  hits
}

test "after each flush, the hits are those of checking everything" (seed: u64) {
  var rng = random.new(seed)
  stream = streams.draw(edit rng)
  expected = model.hits(stream.thresholds, stream.counts)
  var tree = Tree(stream.thresholds), hits = List<Hit>()
  for batch in streams.batches(stream.counts, edit rng) {
    hits += tree.hits_from(batch)
    expect expected.all(hit => hit.start >= tree.horizon() or hits.has(hit))
    if rng.chance(0.2) or tree.now() == stream.counts.size {
      hits += tree.hits_from_flush()
      expect model.in_order(hits) == expected.filter(hit => hit.end <= tree.now())
    }
  }
}

test "a window that only just qualifies is found, however it lies across the nodes" {
  length = each(2..=26)
  for start in 0..20 {
    end = start + length
    var tree = Tree([Threshold { length, count: 2 }])
    hits = tree.hits_from(List.filled_by(64, tick => Int(tick == start or tick == end - 1)))
    expect hits == [Hit { start, end, total: 2, threshold: 2 }]
  }
}

test "a hit waits for its node, unless it's flushed" {
  var tree = Tree([Threshold { length: 10, count: 10 }])
  expect tree.hits_from([1; 10]).is_empty()
  expect tree.hits_from_flush() == [Hit { start: 0, end: 10, total: 10, threshold: 10 }]
  expect tree.hits_from_flush().is_empty()
}

test "old ticks are forgotten" {
  var tree = Tree([Threshold { length: 10, count: 99 }])
  for _ in 0..5000 {
    expect tree.hits_from([1]).is_empty()
    expect tree.now() - tree.history.oldest <= (30 + history.margin) * 2 + max_shift
  }
}

test "heavy traffic gets its vectors back once a huge spike has been forgotten" {
  // Three hours of this traffic fit in 32 bits, and fewer ticks than that are kept.
  traffic = List.filled(300, 150_000)
  var tree = Tree([Threshold { length: streams.hour, count: 1 << 40 }])
  expect tree.hits_from([1 << 31]).is_empty() and tree.history.is_wide()
  while tree.now() < 4 * streams.hour { expect tree.hits_from(traffic).is_empty() }
  expect not tree.history.is_wide()
}

// With History's claim on when it's wide, this bounds how long any count can slow a stream.
test "old ticks are forgotten, whatever their counts and batches" (seed: u64) {
  set_time_limit(120s)
  var rng = random.new(seed), open = OpenEpisodes()
  length = 1 + rng.below(2 << rng.below(12))
  var tree = Tree([Threshold { length, count: Int.max_value() }])
  while tree.now() < 4 * length + 20_000 {
    counts = List.filled(rng.below(2 << rng.below(13)), 1 << rng.below(34))
    tree.extend(counts, edit open, _ => {})
    expect tree.now() - tree.history.oldest <= 2 * length + 6000
  }
}

test "a dropped length's ticks are forgotten, and so is the room that they took" {
  set_time_limit(120s)
  count = each(0, 150_000)
  (short, long) =
    (Threshold { length: 10, count: 1 << 40 }, Threshold { length: 50_000, count: 1 << 40 })
  traffic = List.filled(1000, count)
  var tree = Tree([short, long])
  while tree.now() < 2 * long.length { expect tree.hits_from(traffic).is_empty() }
  expect tree.hits_from_flush().is_empty()
  tree.change([short], OpenEpisodes())
  while tree.now() < 6 * long.length {
    expect tree.hits_from(traffic).is_empty()
    if tree.now() > 4 * long.length {
      expect tree.history.narrow.size <= 6000 and not tree.history.is_wide()
    }
  }
}

test "a quiet stretch leaves no more history than one window needs" {
  (length, ticks) = (each(1, streams.hour), each(10_000, 1_000_000_000_000))
  var tree = Tree([Threshold { length, count: 1 << 40 }]), open = OpenEpisodes()
  expect tree.hits_from([1 << 31]).is_empty()
  tree.extend_quiet(ticks, edit open, _ => {})
  expect tree.now() == ticks + 1
  expect tree.history.narrow.size <= length + 500 and not tree.history.is_wide()
}
