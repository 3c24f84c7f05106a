// Random inputs for the tests. Generated lists are short and busy, so these are built from a seed:
// long and mostly quiet, with thresholds close enough to the noise that many windows nearly hit.

import random
import ../core/hit { Threshold }
import ./model { Change }

pub const hour = 3600

pub data Stream { thresholds: List<Threshold>, counts: List<Int>, changes: List<Change> = [] }

pub fn draw(edit rng: random.Rng) -> Stream {
  noise = rng.below(4)
  var counts = List.filled_by(rng.below(200), _ => rng.below(noise + 1))
  for edit count in counts {
    if rng.chance(0.03) { count += rng.below(12) }
  }

  var thresholds = List<Threshold>()
  for _ in 0..=rng.below(8) {
    length = 1 + rng.below(1 << rng.below(8))
    count = length * noise / 2 + noise * length.isqrt() + 1 + rng.below(10)
    if thresholds.all(other => other.length != length) {
      thresholds.push(Threshold { length, count })
    }
  }

  Stream { thresholds, counts }
}

// A longer stream with a few surges. Its lengths come in clusters, and its counts may be of any
// magnitude.
pub fn draw_surges(edit rng: random.Rng) -> Stream {
  scale = if rng.chance(0.5) { 1 } else { 1 << rng.below(40) }
  var counts = List.filled_by(1 + rng.below(2500), _ => rng.below(4 * scale + 1))
  for _ in 0..rng.below(4) {
    ticks = 1 << rng.below(9)
    extra = scale * (1 + rng.below(12)) / ticks.isqrt()
    from = rng.below(counts.size)
    for edit count in counts[from..min(from + ticks, counts.size)] { count += extra }
  }

  if rng.chance(0.2) {
    counts[rng.below(counts.size)] = Int.max_value() >> rng.below(50)
  }

  var thresholds = List<Threshold>()
  for _ in 0..=rng.below(3) {
    shortest = 1 + rng.below(2 << rng.below(9))
    for _ in 0..=rng.below(5) {
      length = shortest + rng.below(2 << rng.below(5))
      count = scale * (2 * length + 4 * length.isqrt() + rng.below(4))
      if thresholds.all(other => other.length != length) {
        thresholds.push(Threshold { length, count })
      }
    }
  }

  Stream { thresholds, counts }
}

// Several hours of seconds, watched by windows of up to two hours. Lone spikes come in crowds, each
// of which is many episodes unless a long window joins them.
pub fn draw_hours(edit rng: random.Rng) -> Stream {
  scale = if rng.chance(0.5) { 1 } else { 1 << (14 + rng.below(8)) }
  var counts = List.filled_by(3 * hour + rng.below(3 * hour), _ => rng.below(4 * scale + 1))
  for _ in 0..=rng.below(3) {
    for edit count in counts[rng.below(counts.size - 600)..][..rng.below(600)] {
      if rng.chance(0.1) { count = 8 * scale }
    }
  }

  lengths = [2 + rng.below(24), 26 + rng.below(360), hour, 386 + rng.below(2 * hour)]
  var thresholds: List<Threshold> = [Threshold { length: 1, count: 8 * scale }]
  for length in Set.of(lengths) {
    // This is just below the greatest total, so each length has a few hits and many near misses.
    count = greatest_total(counts, length) - rng.below(scale * length.isqrt())
    thresholds.push(Threshold { length, count })
  }

  Stream { thresholds, counts }
}

fn greatest_total(counts: [Int], length: Int) -> Int {
  var total = counts[..length].sum(), greatest = total
  for tick in length..counts.size {
    total += counts[tick] - counts[tick - length]
    greatest = max(greatest, total)
  }

  greatest
}

// A nearly empty stream with a few spikes. They and the thresholds are within 2 of a multiple of
// 2^30, so totals land on either side of 2^31, and have time to be forgotten in between.
pub fn draw_near_overflow(edit rng: random.Rng) -> Stream {
  var counts = List.filled_by(2500, _ => Int(rng.chance(0.002)))
  for _ in 0..=rng.below(4) {
    for edit count in counts[rng.below(counts.size - 3)..][..=rng.below(3)] {
      count = near_overflow(edit rng)
    }
  }

  lengths = Set.of(List.filled_by(3, _ => 1 + rng.below(1 << rng.below(10)))).keys()
  Stream {
    thresholds: lengths.map(length => Threshold { length, count: near_overflow(edit rng) }),
    counts,
  }
}

fn near_overflow(edit rng: random.Rng) -> Int { ((1 + rng.below(3)) << 30) + rng.below(5) - 2 }

// Puts in some runs of zeros, both shorter and longer than the windows, often between two spikes.
// The stream mustn't have changes yet.
pub fn with_sleeps(stream: Stream, edit rng: random.Rng) -> Stream {
  var counts = copy stream.counts
  for _ in 0..=rng.below(3) {
    watched = stream.thresholds[rng.below(stream.thresholds.size)]
    var sleep = List.filled(rng.below(3 * watched.length) + rng.below(2) * rng.below(1000), 0)
    if rng.chance(0.5) { sleep = [watched.count] + sleep + [watched.count] }
    at = rng.below(counts.size + 1)
    counts = counts[..at] + sleep + counts[at..]
  }

  Stream { thresholds: stream.thresholds, counts }
}

// Adds changes, a few of them at the same tick. Each set has some of the stream's lengths, with
// thresholds close to the first ones, and may be the set before it again.
pub fn with_changes(stream: Stream, edit rng: random.Rng) -> Stream {
  keeps = if rng.chance(0.5) { 0.95 } else { 0.6 }
  first = varied(stream.thresholds, keeps, edit rng)
  gap = 2 + stream.counts.size / (1 + rng.below(20))
  var changes = List<Change>(), tick = 0, thresholds = first
  loop {
    if rng.chance(0.8) {
      tick += rng.below(if rng.chance(0.2) { 4 } else { 2 * gap })
    }

    if tick > stream.counts.size {
      return Stream { thresholds: first, counts: stream.counts, changes }
    }

    if rng.chance(0.9) { thresholds = varied(stream.thresholds, keeps, edit rng) }
    changes.push(Change { tick, thresholds })
  }
}

fn varied(thresholds: [Threshold], keeps: F64, edit rng: random.Rng) -> List<Threshold> {
  var kept = List<Threshold>()
  var shuffled = copy thresholds
  rng.shuffle(edit shuffled)
  for threshold in shuffled {
    if not (kept.is_empty() or rng.chance(keeps)) { continue }
    unit = 1 + threshold.count / (8 * threshold.length)
    kept.push(Threshold { ..threshold, count: max(1, threshold.count + unit * (rng.below(7) - 4)) })
  }

  kept
}

// Cuts the counts into batches of uneven sizes, some of them empty.
pub fn batches(counts: [Int], edit rng: random.Rng) -> List<List<Int>> {
  var pieces = List<List<Int>>(), at = 0
  while at < counts.size {
    piece = counts[at..].first_items(rng.below(2 << rng.below(6)))
    pieces.push(piece)
    at += piece.size
  }

  pieces
}
