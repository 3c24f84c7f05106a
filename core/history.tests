test "a total is the sum of its counts, however much was released" (counts: List<u8>, keep: u8) {
  var history = History()
  for tick, count in counts {
    history.extend([Int(count)])
    now = tick + 1
    history.release_before(now - keep)
    expect history.now() == now
    for start in max(0, now - keep)..=now {
      expect history.total(start, now) == counts[start..now].sum(Int)
    }
  }
}

test "released ticks stop taking up memory" {
  var history = History()
  for _ in 0..1000 {
    history.extend([1])
    history.release_before(history.now() - 10)
    expect history.running.size <= 22
  }
}

test "a total can be larger than an Int" {
  var history = History()
  history.extend([Int.max_value(); 3])
  expect history.total(0, 3) == i128(Int.max_value()) * 3
}
