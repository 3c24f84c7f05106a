test "a total is the sum of its counts, however much was released" (counts: List<u8>, keep: u8) {
  var history = History()
  for tick, count in counts {
    now = tick + 1
    history.extend([Int(count)], min(tick, now - keep))
    expect history.now() == now
    for start in max(0, now - keep)..=now {
      expect history.total(start, now) == counts[start..now].sum(Int)
    }
  }
}

test "released ticks stop taking up memory" {
  var history = History()
  for _ in 0..5000 {
    history.extend([1], history.now() - 10)
    expect history.narrow.size <= (10 + margin + grain) * 2 + lanes + 2
  }
}

test "a total can be larger than an Int" {
  var history = History()
  history.extend([Int.max_value(); 3], 0)
  expect history.total(0, 3) == i128(Int.max_value()) * 3
}

test "totals are exact as they outgrow 32 bits, and go back to 32 once they can" {
  large = each(max_total - 1, max_total, max_total + 1, Int.max_value())
  var history = History()
  history.extend([large], 0)
  for now in 1..3 * margin {
    history.extend([1], now - 3)
    start = max(0, now - 3)
    expect history.total(start, now + 1) == if start == 0 { i128(large) + now } else { 4 }
  }

  expect not history.is_wide()
}

test "skipped zeros take no room, and the totals carry on after them" {
  (earlier, ticks) = (each(1, Int.max_value()), each(0, 1, 1 << 47))
  var history = History()
  history.extend([earlier] + List.filled(10 + margin, 0), 0)
  history.skip_zeros(ticks, 10)
  history.push(7)
  now = 12 + margin + ticks
  expect history.now() == now and history.total(now - 11, now) == 7
  expect history.narrow.size <= 10 + margin + lanes + 2 and not history.is_wide()
}

test "a stream can begin with an empty batch" {
  var history = History()
  history.extend([], 0)
  expect history.now() == 0
}

test "halving finds the first window that reaches a count" (
  counts: List<u8>,
  length: u8,
  count: u16,
) {
  var history = History()
  history.extend(counts.map(Int), 0)
  ends = List.filled_by(counts.size, at => at + 1)
  expect history.find(length, count, 1, counts.size)
    == ends.filter(end => counts[max(0, end - length)..end].sum(Int) >= count).first()
}
