// Vector loops over running totals, which look at a row of neighboring windows at once.

import masks

pub const lanes = 16

// Totals are kept below an i32's limit, so that the limit can stand for any count that's out of
// their reach.
pub const max_total = (1 << 31) - 2

pub type Total = i32 where it >= 0

pub fn to_total(count: Int) -> Total { i32(min(count, max_total + 1)) }

// The positions from `first` to `last`, including both.
pub data Span { first: Size, last: Size }

// The windows of one length, each named by the position in `totals` at which it ends. A row may run
// past either end of a span, so `totals` needs `lanes` spare items on each side of the windows.
pub data Windows { totals: [Total], length: Size }

// Has a bit for each of the row's windows that holds at least `count` events.
inline fn Windows.reaching(self, count: i32, first: Int) -> u16 {
  ends = @totals[first..first + lanes]
  starts = @totals[first - @length..first - @length + lanes]
  masks.bitmask_x16(lane => ends[lane] - starts[lane] >= count)
}

// The first of the span's windows that holds at least `count` events.
pub inline fn Windows.find(self, count: i32, span: Span) -> Size? {
  var at = span.first
  while at <= span.last {
    found = @reaching(count, at)
    if found != 0 {
      at += found.trailing_zeros()
      break
    }

    at = (at + lanes) / lanes * lanes  // Aligned rows load faster.
  }

  if at <= span.last { at } else { none }
}

// The latest window up to `last` that holds at least `count` events. There has to be one.
pub inline fn Windows.find_back(self, count: i32, last: Size) -> Size {
  var at = last
  loop {
    found = @reaching(count, at + 1 - lanes)
    if found != 0 { return at - found.leading_zeros() }
    at -= lanes
  }
}

// Narrows a span to its first and last windows that hold at least `count` events.
pub inline fn Windows.trim(self, count: i32, span: Span) -> Span? {
  first = try @find(count, span)
  Span { first, last: @find_back(count, span.last) }
}

// How many of the span's windows hold at least `count` events, and the most that any of them holds.
pub inline fn Windows.tally(self, count: i32, span: Span) -> (Int, i32) {
  size = span.last + 1 - span.first
  ends = @totals[span.first..][..size + lanes]
  starts = @totals[span.first - @length..][..size + lanes]
  var reached = 0, most = [i32(0); lanes], row = [i32(0); lanes], at: Size = 0
  while at + lanes < size {
    for lane in 0..lanes { row[lane] = ends[at + lane] - starts[at + lane] }
    for lane in 0..lanes { most[lane] = max(most[lane], row[lane]) }
    reached += masks.bitmask_x16(lane => row[lane] >= count).count_ones()
    at += lanes
  }

  left = i32(size - at)
  for lane in 0..lanes { row[lane] = ends[at + lane] - starts[at + lane] }
  for lane in 0..lanes {
    row[lane] = if i32(lane) < left { row[lane] } else { 0 }
  }

  reached += masks.bitmask_x16(lane => row[lane] >= count).count_ones()

  var greatest: i32 = 0
  for lane in 0..lanes { most[lane] = max(most[lane], row[lane]) }
  for lane in 0..lanes { greatest = max(greatest, most[lane]) }
  (reached, greatest)
}

// Whether any of `n` rows of neighboring regions holds at least `limit` events.
pub inline fn any_reach<n>(
  totals: [Total],
  first_start: Int,
  first_end: Int,
  limit: Total,
) -> Bool {
  ends = totals[first_end..first_end + n * lanes]
  starts = totals[first_start..first_start + n * lanes]
  var most = [i32(0); lanes]
  for row in 0..n {
    for lane in 0..lanes {
      total = ends[row * lanes + lane] - starts[row * lanes + lane]
      most[lane] = if row == 0 { total } else { max(most[lane], total) }
    }
  }

  masks.bitmask_x16(lane => most[lane] >= limit) != 0
}

// Moves some running totals to the front, and makes them count from the first of them.
pub simd fn move_to_front(edit totals: [Total], from: Size, size: Size) {
  require size <= from

  first = totals[from]
  subtract_into(edit totals[..from], totals[from..], size, first)
}

inline fn subtract_into(edit to: [Total], from: [Total], size: Size, amount: Total) {
  for at, total in from[..size] { to[at] = total - amount }
}

pub simd fn has_negative(counts: [Int]) -> Bool {
  claim result == counts.any(count => count < 0)

  var bits = 0
  for count in counts { bits |= count }
  bits < 0
}

// A row of counts up to this can be added up with no test for overflow.
const max_small_count = (1 << 24) - 1

// Writes the running totals of some counts, going on from `earlier`. It stops before one that would
// pass `max_total`, and returns how many it wrote.
pub simd fn accumulate(counts: [Int], earlier: Total, edit totals: [Total]) -> Size {
  require totals.size == counts.size

  var total: Total = earlier, at: Size = 0
  while at + lanes <= counts.size and total <= max_total - lanes * max_small_count {
    if not are_small(counts[at..at + lanes]) { break }
    var row = [i32(0); lanes]
    for lane in 0..lanes { row[lane] = i32(counts[at + lane] & max_small_count) }
    row = add_earlier(add_earlier(add_earlier(add_earlier(row, 1), 2), 4), 8)
    for lane in 0..lanes { totals[at + lane] = total + row[lane] }
    total += row[lanes - 1]
    at += lanes
  }

  while at < counts.size and counts[at] <= max_total - total {
    total += i32(counts[at])
    totals[at] = total
    at += 1
  }

  at
}

inline fn are_small(counts: [Int]) -> Bool {
  var bits = [0; lanes / 2], has_large = false
  for lane in 0..lanes / 2 { bits[lane] = counts[lane] | counts[lanes / 2 + lane] }
  for lane in 0..lanes / 2 { has_large |= (bits[lane] & ~max_small_count) != 0 }
  not has_large
}

// Adds to each lane the one that's `distance` before it.
inline fn add_earlier(row: [i32; lanes], distance: Size) -> [i32; lanes] {
  var sums = [i32(0); lanes]
  for lane in 0..lanes {
    sums[lane] = row[lane] + (if lane >= distance { row[lane - distance] } else { 0 })
  }

  sums
}
