// Vector loops over running totals, which look at a row of neighboring windows at once.

import masks

pub const lanes = 16

// Totals are kept below an i32's limit, so that the limit can stand for any count that's out of
// their reach.
pub const max_total = (1 << 31) - 2

pub type Total = i32 where it >= 0

pub fn to_total(count: Int) -> Total {
  claim stands_for(result, count)

  i32(min(count, max_total + 1))
}

// The positions from `first` to `last`, including both.
pub data Span { first: Size, last: Size }

// The windows of one length, each named by the position in `totals` at which it ends. A row may run
// past either end of a span, so `totals` needs `lanes` spare items on each side of the windows.
pub data Windows { totals: [Total], length: Size }

// Has a bit for each of the row's windows that holds at least `count` events.
inline fn Windows.reaching(self, count: i32, first: Int) -> u16 {
  claim every lane in 0..lanes { has_lane(result, lane) == (@total(first + lane) >= count) }

  ends = @totals[first..first + lanes]
  starts = @totals[first - @length..first - @length + lanes]
  masks.bitmask_x16(lane => ends[lane] - starts[lane] >= count)
}

// The first of the span's windows that holds at least `count` events.
pub inline fn Windows.find(self, count: i32, span: Span) -> Size? {
  claim if result is some(first) {
    span.first <= first <= span.last
      and @total(first) >= count
      and @are_below(count, span.first, first - 1)
  } else {
    @are_below(count, span.first, span.last)
  }

  var at = span.first
  while at <= span.last {
    invariant at >= span.first and @are_below(count, span.first, at - 1)

    found = @reaching(count, at)
    if found != 0 {
      at += found.trailing_zeros()
      break
    }

    at = (at + lanes) / lanes * lanes  // Aligned rows load faster.
  }

  if at <= span.last { at } else { none }
}

// The latest window up to `last` that holds at least `count` events. There has to be one.
pub inline fn Windows.find_back(self, count: i32, last: Size) -> Size {
  claim result <= last and @total(result) >= count and @are_below(count, result + 1, last)

  var at = last
  loop {
    invariant at <= last and @are_below(count, at + 1, last)

    found = @reaching(count, at + 1 - lanes)
    if found != 0 { return at - found.leading_zeros() }
    at -= lanes
  }
}

// Narrows a span to its first and last windows that hold at least `count` events.
pub inline fn Windows.trim(self, count: i32, span: Span) -> Span? {
  claim if result is some(left) {
    span.first <= left.first <= left.last <= span.last
      and @are_below(count, span.first, left.first - 1)
      and @are_below(count, left.last + 1, span.last)
  } else {
    @are_below(count, span.first, span.last)
  }

  first = try @find(count, span)
  Span { first, last: @find_back(count, span.last) }
}

// How many of the span's windows hold at least `count` events, and the most that any of them holds.
pub inline fn Windows.tally(self, count: i32, span: Span) -> (Int, i32) {
  proved require count >= 1 and span.first <= span.last
  claim result.0 == @count_reaching(count, span.first, span.last + 1)
  claim @are_below(result.1 + 1, span.first, span.last)
  claim @is_seen(result.1, span)

  size = span.last + 1 - span.first
  ends = @totals[span.first..][..size + lanes]
  starts = @totals[span.first - @length..][..size + lanes]
  var reached = 0, most = [i32(0); lanes], row = [i32(0); lanes], at: Size = 0
  while at + lanes < size {
    invariant at < size and reached == @count_reaching(count, span.first, span.first + at)
    invariant every lane in 0..lanes { @is_seen(most[lane], span) }
    invariant every end in span.first..span.first + at {
      any lane in 0..lanes { @total(end) <= most[lane] }
    }

    for lane in 0..lanes { row[lane] = ends[at + lane] - starts[at + lane] }
    for lane in 0..lanes { most[lane] = max(most[lane], row[lane]) }
    reached += lanes_reaching(row, count)
    proof row_is_counted(self, count, span.first, span.first + at, lanes, row)
    at += lanes
  }

  left = i32(size - at)
  for lane in 0..lanes { row[lane] = ends[at + lane] - starts[at + lane] }
  for lane in 0..lanes {
    row[lane] = if i32(lane) < left { row[lane] } else { 0 }
  }

  reached += lanes_reaching(row, count)
  proof row_is_counted(self, count, span.first, span.first + at, left, row)

  spec earlier = most

  var greatest: i32 = 0
  for lane in 0..lanes { most[lane] = max(most[lane], row[lane]) }
  for lane in 0..lanes { greatest = max(greatest, most[lane]) }
  prove every lane in 0..lanes { row[lane] <= greatest and earlier[lane] <= greatest }
  (reached, greatest)
}

inline fn lanes_reaching(row: [i32; lanes], count: i32) -> Int {
  claim result == row.count(total => total >= count)

  masks.bitmask_x16(lane => row[lane] >= count).count_ones()
}

// Whether any of `n` rows of neighboring regions holds at least `limit` events.
pub inline fn any_reach<n>(
  totals: [Total],
  first_start: Int,
  first_end: Int,
  limit: Total,
) -> Bool {
  claim if not result {
    are_below(totals, first_end - first_start, limit, first_end, first_end + n * lanes - 1)
  }

  ends = totals[first_end..first_end + n * lanes]
  starts = totals[first_start..first_start + n * lanes]
  var most = [i32(0); lanes]
  for row in 0..n {
    invariant every at in 0..row * lanes { ends[at] - starts[at] <= most[at % lanes] }

    for lane in 0..lanes {
      total = ends[row * lanes + lane] - starts[row * lanes + lane]
      most[lane] = if row == 0 { total } else { max(most[lane], total) }
    }
  }

  masks.bitmask_x16(lane => most[lane] >= limit) != 0
}

// Moves some running totals to the front, and makes them count from the first of them.
pub simd fn move_to_front(edit totals: [Total], from: Size, size: Size) {
  require size <= from
  claim every at in 0..size { totals[at] == (old totals)[from + at] - (old totals)[from] }

  first = totals[from]
  subtract_into(edit totals[..from], totals[from..], size, first)
}

inline fn subtract_into(edit to: [Total], from: [Total], size: Size, amount: Total) {
  for at, total in from[..size] { to[at] = total - amount }
}

pub simd fn has_negative(counts: [Int]) -> Bool {
  claim result == counts.any(count => count < 0)

  var bits = 0
  for count in counts { bits |= count }
  bits < 0
}

// A row of counts up to this can be added up with no test for overflow.
const max_small_count = (1 << 24) - 1

// Writes the running totals of some counts, going on from `earlier`. It stops before one that would
// pass `max_total`, and returns how many it wrote.
pub simd fn accumulate(counts: [Int], earlier: Total, edit totals: [Total]) -> Size {
  require totals.size == counts.size
  claim result <= counts.size
  claim result == counts.size or earlier + counts[..result + 1].sum() > max_total
  claim every at in 0..result {
    totals[at] == earlier + counts[..at + 1].sum() and totals[at] <= max_total
  }

  var total: Total = earlier, at: Size = 0
  while at + lanes <= counts.size and total <= max_total - lanes * max_small_count {
    invariant at <= counts.size and total == earlier + counts[..at].sum()
    invariant every done in 0..at {
      totals[done] == earlier + counts[..done + 1].sum() and totals[done] <= max_total
    }

    if not are_small(counts[at..at + lanes]) { break }
    var row = [i32(0); lanes]
    for lane in 0..lanes { row[lane] = i32(counts[at + lane] & max_small_count) }
    row = add_earlier(add_earlier(add_earlier(add_earlier(row, 1), 2), 4), 8)
    for lane in 0..lanes { totals[at + lane] = total + row[lane] }
    total += row[lanes - 1]
    at += lanes
  }

  while at < counts.size and counts[at] <= max_total - total {
    invariant at <= counts.size and total == earlier + counts[..at].sum()
    invariant every done in 0..at {
      totals[done] == earlier + counts[..done + 1].sum() and totals[done] <= max_total
    }

    total += i32(counts[at])
    totals[at] = total
    at += 1
  }

  at
}

inline fn are_small(counts: [Int]) -> Bool {
  proved require counts.size == lanes
  claim if result {
    every count in counts { 0 <= count <= max_small_count }
  }

  var bits = [0; lanes / 2], has_large = false
  for lane in 0..lanes / 2 { bits[lane] = counts[lane] | counts[lanes / 2 + lane] }
  for lane in 0..lanes / 2 { has_large |= (bits[lane] & ~max_small_count) != 0 }
  not has_large
}

// Adds to each lane the one that's `distance` before it.
inline fn add_earlier(row: [i32; lanes], distance: Size) -> [i32; lanes] {
  var sums = [i32(0); lanes]
  for lane in 0..lanes {
    sums[lane] = row[lane] + (if lane >= distance { row[lane - distance] } else { 0 })
  }

  sums
}

// The claims above are written in these terms.

// Whether a narrow total reaches `limit` just when it reaches `count`.
pub spec fn stands_for(limit: Int, count: Int) -> Bool {
  limit == count or max_total < limit <= count
}

// The number of events between two positions.
pub spec fn between(totals: [Total], from: Int, to: Int) -> Int {
  item(totals, to) - item(totals, from)
}

pub spec fn item(totals: [Total], at: Int) -> Int {
  if 0 <= at < totals.size { totals[at] } else { 0 }
}

pub spec fn never_fall(totals: [Total]) -> Bool {
  every later, total in totals {
    every at in 0..later { totals[at] <= total }
  }
}

// Whether each window that ends from `first` to `last` holds fewer than `count` events.
pub spec fn are_below(totals: [Total], length: Int, count: Int, first: Int, last: Int) -> Bool {
  every end in first..=last { window_total(totals, length, end) < count }
}

pub spec fn window_total(totals: [Total], length: Int, end: Int) -> Int {
  between(totals, end - length, end)
}

pub spec fn Windows.total(self, end: Int) -> Int { window_total(@totals, @length, end) }

pub spec fn Windows.are_below(self, count: Int, first: Int, last: Int) -> Bool {
  are_below(@totals, @length, count, first, last)
}

// Whether a total is 0, or is that of one of the span's windows.
pub spec fn Windows.is_seen(self, total: Int, span: Span) -> Bool {
  opaque

  total == 0 or any end in span.first..=span.last { @total(end) == total }
}

// How many of the windows that end in `from..to` hold at least `count` events.
pub spec fn Windows.count_reaching(self, count: Int, from: Int, to: Int) -> Int {
  range_list(from, to).count(end => @total(end) >= count)
}

spec fn has_lane(mask: u16, lane: Int) -> Bool {
  0 <= lane < lanes and (u64(mask) >> lane) & 1 == 1
}

// A row has the totals of `size` windows, and then zeros.
proof fn row_is_counted(
  windows: Windows,
  count: Int,
  first: Int,
  from: Int,
  size: Int,
  row: [i32],
) {
  require first <= from and 0 <= size <= row.size and count >= 1
  require every lane, total in row {
    total == if lane < size { windows.total(from + lane) } else { 0 }
  }

  claim windows.count_reaching(count, first, from + size)
    == windows.count_reaching(count, first, from) + row.count(total => total >= count)
  decreases row.size

  if row.size > 0 {
    row_is_counted(windows, count, first, from, min(size, row.size - 1), row[..row.size - 1])
  }
}

pub proof fn Windows.none_reach_if_all_are_below(self, count: Int, from: Int, to: Int) {
  claim (@count_reaching(count, from, to) == 0) == @are_below(count, from, to - 1)
  decreases to - from

  if from < to { @none_reach_if_all_are_below(count, from, to - 1) }
}
