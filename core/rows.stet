// Vector loops over running totals, which look at a row of neighboring windows at once.

import masks

pub const lanes = 16

// Totals are kept below an i32's limit, so that the limit can stand for any count that's out of
// their reach.
pub const max_total = (1 << 31) - 2

pub type Total = i32 where it >= 0

pub fn to_total(count: Int) -> Total { i32(min(count, max_total + 1)) }

// The positions from `first` to `last`, including both.
pub data Span { first: Size, last: Size }

// The windows of one length, each named by the position in `totals` at which it ends. A row may run
// past either end of a span, so `totals` needs `lanes` spare items on each side of the windows.
pub data Windows { totals: [Total], length: Size }

// Has a bit for each of the row's windows that holds at least `count` events.
inline fn Windows.reaching(self, count: i32, first: Int) -> u16 {
  ends = @totals[first..first + lanes]
  starts = @totals[first - @length..first - @length + lanes]
  masks.bitmask_x16(lane => ends[lane] - starts[lane] >= count)
}

// The first of the span's windows that holds at least `count` events.
pub inline fn Windows.find(self, count: i32, span: Span) -> Size? {
  var at = span.first
  while at <= span.last {
    found = @reaching(count, at)
    if found != 0 {
      at += found.trailing_zeros()
      break
    }

    at += lanes
  }

  if at <= span.last { at } else { none }
}

// The latest window up to `last` that holds at least `count` events. There has to be one.
pub inline fn Windows.find_back(self, count: i32, last: Size) -> Size {
  var at = last
  loop {
    found = @reaching(count, at + 1 - lanes)
    if found != 0 { return at - found.leading_zeros() }
    at -= lanes
  }
}

// Narrows a span to its first and last windows that hold at least `count` events.
pub inline fn Windows.trim(self, count: i32, span: Span) -> Span? {
  first = try @find(count, span)
  Span { first, last: @find_back(count, span.last) }
}

// How many of the span's windows hold at least `count` events, and the most that any of them holds.
pub inline fn Windows.tally(self, count: i32, span: Span) -> (Int, i32) {
  var reached = [u32(0); lanes], most = [i32(0); lanes], at = span.first
  while at <= span.last {
    ends = @totals[at..at + lanes]
    starts = @totals[at - @length..at - @length + lanes]
    left = i32(min(span.last - at, lanes))
    for lane in 0..lanes {
      total = if i32(lane) <= left { ends[lane] - starts[lane] } else { 0 }
      most[lane] = max(most[lane], total)
      reached[lane] += if total >= count { 1 } else { 0 }
    }

    at += lanes
  }

  var hit_count: u32 = 0, greatest: i32 = 0
  for lane in 0..lanes { hit_count += reached[lane] }
  for lane in 0..lanes { greatest = max(greatest, most[lane]) }
  (hit_count, greatest)
}

// Subtracts the first of some running totals from all of them.
pub simd fn count_from_first(edit totals: [Total]) {
  first = totals[0]
  for edit total in totals { total -= first }
}
