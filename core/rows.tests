type Length = Int where 1 <= it <= 40

test "the vector loops agree with looking at each window" (
  drawn: List<u8>,
  length: Length,
  count: u8,
  skipped: u8,
) {
  var totals: List<Total> = List.filled(lanes + length + 1, 0)
  for events in drawn + drawn + drawn { totals.push(totals[totals.size - 1] + events % 16) }
  span = Span { first: min(lanes + length + skipped % 32, totals.size - 1), last: totals.size - 1 }
  totals.grow_by(lanes, max_total)  // What lies past a span mustn't matter.

  windows = Windows { totals, length }
  limit = i32(count) + 1
  ends = List.filled_by(span.last + 1 - span.first, at => span.first + at)
  reaching = ends.filter(end => totals[end] - totals[end - length] >= limit)
  trimmed = windows.trim(limit, span)
  expect trimmed?.first == reaching.first() and trimmed?.last == reaching.last()

  (hit_count, most) = windows.tally(limit, span)
  expect hit_count == reaching.size
  expect ends.map(end => totals[end] - totals[end - length]).max() == most
}

test "running totals are exact, and stop before the first that wouldn't fit" {
  usual = each(3, max_small_count, max_small_count + 1)
  odd = each(0, max_small_count + 1, max_total, 1 << 32, Int.max_value())
  place = each(0, 7, 8, 15, 16, 149)
  counts = List.filled_by(150, at => if at == place { odd } else { usual - at % 3 })
  exact = List.filled_by(counts.size, at => 5 + counts[..=at].sum(count => i128(count)))

  var totals: List<Total> = List.filled(counts.size, 0)
  written = accumulate(counts, 5, edit totals)
  expect totals[..written].map(total => i128(total)) == exact.filter(total => total <= max_total)
}

test "a negative count is seen wherever it is" {
  place = each(0..=100)
  expect has_negative(List.filled_by(100, at => if at == place { -1 } else { at })) == (place < 100)
}
