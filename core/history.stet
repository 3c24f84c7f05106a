// The recent part of a stream, kept as running totals so that any window's total is one
// subtraction. The totals count from the oldest tick that's kept, so they nearly always fit in 32
// bits, which suits vectors. While they don't, they're kept in 128.

import ./rows { Total, lanes, max_total }

// How many totals are kept before the oldest window, so that a row can run past it.
pub const margin = (lanes + 1) * step

// Long windows are first looked at in steps of this many ticks.
pub const step = 8

pub type History {
  // The tick at position 0. It starts out negative, as if the stream began with a margin of zeros.
  pub readonly oldest: Int,
  // The position of the latest total.
  pub readonly newest: Size,
  // The items after `newest` are room to grow, and may hold anything.
  pub readonly narrow: List<Total> = [],
  // Every `step`th total of `narrow`. If the latest step is incomplete, it has
  // the latest total.
  pub readonly coarse: List<Total> = [],
  // How many items of `coarse` are complete.
  stepped: Size = 0,
  // This takes the place of `narrow` whenever it isn't empty.
  pub readonly wide: List<i128> = [],
}

pub fn History.new() -> History {
  var history = History { oldest: -margin, newest: margin }
  history.grow_for(0)
  history
}

// The number of ticks so far, including those that have been forgotten.
pub fn History.now(self) -> Int { @oldest + @newest }

pub fn History.is_wide(self) -> Bool { not @wide.is_empty() }

// The number of events from tick `start` up to but not including tick `end`.
pub fn History.total(self, start: Int, end: Int) -> i128 {
  (from, to) = (start - @oldest, end - @oldest)
  if @is_wide() { @wide[to] - @wide[from] } else { @narrow[to] - @narrow[from] }
}

// Appends some counts, which mustn't be negative. It may forget the ticks before `needed_from`.
pub fn History.extend(edit self, counts: [Int], needed_from: Int) {
  if @newest + counts.size + lanes >= @narrow.size {
    @release_before(needed_from)
    @grow_for(counts.size)
  }

  var done = 0
  if not @is_wide() {
    done = rows.accumulate(counts, @narrow[@newest], edit @narrow[@newest + 1..][..counts.size])
    @newest += done
    @update_coarse()
    if done < counts.size { @wide = @narrow[..=@newest].map(total => i128(total)) }
  }

  for count in counts[done..] {
    @wide.push(@wide[@newest] + count)
    @newest += 1
  }
}

fn History.grow_for(edit self, ticks: Size) {
  @narrow.grow_to(@newest + ticks + lanes + 1, 0)
  @coarse.grow_to(@narrow.size / step + lanes, 0)
}

fn History.update_coarse(edit self) {
  whole = @newest / step + 1
  from = @narrow[@stepped * step..][..(whole - @stepped) * step]
  for at, edit total in @coarse[@stepped..whole] { total = from[at * step] }
  @coarse[whole] = @narrow[@newest]
  @stepped = whole
}

// Ticks are only dropped once they're a quarter of the list, so that moving the rest costs a
// constant amount for each tick.
fn History.release_before(edit self, tick: Int) {
  stale = (tick - margin - @oldest) / step * step
  if stale * 4 < @newest { return }
  @oldest += stale
  @newest -= stale
  @stepped = 0
  if not @is_wide() {
    @narrow.copy_items(stale, 0, @newest + 1)
    rows.count_from_first(edit @narrow[..=@newest])
    return
  }

  @wide.remove_range(0, stale)
  if @wide[@newest] - @wide[0] <= max_total / 2 {
    for at, total in @wide { @narrow[at] = i32(total - @wide[0]) }
    @wide = []
  }
}
