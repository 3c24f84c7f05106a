// The recent part of a stream, kept as running totals so that any window's total is one
// subtraction. The totals count from the oldest tick that's kept, so they nearly always fit in 32
// bits, which suits vectors. While they don't, they're kept in 128.

import ./rows { Span, Total, item, lanes, max_total }
import ./stream { events_before }

// Long windows are first looked at coarsely, in grains of this many ticks.
pub const grain = 8

// How many totals are kept before the oldest window. The screen reads this far back whatever
// lengths are watched, and a row of grains that runs past its windows reads less.
pub const margin = 400

// The lists may always have room for this many totals, which is more than large batches call for.
const usual_room = 1 << 14

type Running = Int where 0 <= it < 1 << 31

// The ticks from `first` to `last`, including both, at which some windows end. A `Span` has
// positions in the history's lists instead, and is only for the vector loops.
pub data Ends { first: Size, last: Size }

pub type History {
  // The tick at position 0. It starts out negative, as if the stream began with a margin of zeros.
  pub readonly oldest: Int = -margin,
  // The position of the latest total.
  pub readonly newest: Size = margin,
  // The items after `newest` are room to grow, and may hold anything.
  pub readonly narrow: List<Total>,
  // Every `grain`th total of `narrow`, as of the last `update_coarse`. A grain that's incomplete
  // has the latest total.
  pub readonly coarse: List<Total> = [],
  // How many items of `coarse` are complete.
  whole_grains: Size = 0,
  // This takes the place of the other totals whenever it isn't empty.
  wide: List<i128> = [],
  // `push_if` may fill the positions up to this one.
  allowed: Size = 0,
  // Its copy of the latest total, which is quicker to read back than the list's.
  running: Running = 0,
  // The whole stream, including what has been forgotten.
  pub readonly counts: ProofOnly<List<Int>> = proof_only([]),
} where margin <= newest and allowed < narrow.size
  claim @counts.size == @oldest + @newest and stream.are_valid(@counts) and @newest < @narrow.size
  claim if @wide.size == 0 {
    are_narrow_totals(@narrow, @newest, @counts, @oldest)
  } else {
    @wide.size == @newest + 1 and are_wide_totals(@wide, @counts, @oldest)
  }

  // The slow totals are only used while the quick ones wouldn't fit.
  claim if @is_wide() {
    stream.window(@counts, @newest, @counts.size) >= (1 << 31) - 1
  }
  claim (@whole_grains - 1) * grain <= @newest and @whole_grains <= @coarse.size
  claim if @wide.size == 0 {
    every at in 0..@whole_grains { item(@coarse, at) == item(@narrow, at * grain) }
  }

// It has room for its first tick.
pub fn History.new() -> History {
  claim result.counts.size == 0 and result.oldest <= 0 and result.allowed_until() <= 0

  var history = History { narrow: List.filled(margin + 1, 0) }
  history.grow_for(1)
  history
}

// The number of ticks so far, including those that have been forgotten.
pub fn History.now(self) -> Int { @oldest + @newest }

pub fn History.is_wide(self) -> Bool { not @wide.is_empty() }

pub inline fn History.position_of(self, tick: Size) -> Size { tick - @oldest }
pub inline fn History.tick_at(self, position: Size) -> Size { @oldest + position }

pub inline fn History.span_of(self, ends: Ends) -> Span {
  Span { first: @position_of(ends.first), last: @position_of(ends.last) }
}

pub inline fn History.ends_of(self, span: Span) -> Ends {
  Ends { first: @tick_at(span.first), last: @tick_at(span.last) }
}

// The number of events from tick `start` up to but not including tick `end`.
pub fn History.total(self, start: Int, end: Int) -> i128 {
  claim if end <= @counts.size and start <= end {
    result == stream.window(@counts, end - start, end)
  }

  (from, to) = (start - @oldest, end - @oldest)
  if @is_wide() { @wide[to] - @wide[from] } else { @narrow[to] - @narrow[from] }
}

// The first end in `first_end..=last_end` at which `length` ticks hold at least `count` events,
// with none before tick 0. It works on totals of any size, and tries to rule out `stride` ends at a
// time.
pub inline fn History.find(self, length: Int, count: Int, first_end: Int, last_end: Int) -> Int? {
  proved require length >= 0 and first_end >= 0 and last_end <= @counts.size
  claim if result is some(found) {
    first_end <= found <= last_end
      and stream.window(@counts, length, found) >= count
      and stream.stays_below(@counts, length, count, first_end, found - 1)
  } else {
    stream.stays_below(@counts, length, count, first_end, last_end)
  }

  var end = first_end, stride = last_end - first_end + 1
  while end <= last_end {
    invariant end >= first_end and (stride >= 1 or end > last_end)

    // Every window that has been passed over is below the count.
    invariant stream.stays_below(@counts, length, count, first_end, end - 1)

    start = max(0, end - length)
    if @total(start, end) >= count { return end }

    // No count is negative, so no window in a region holds more than the region does.
    stride = min(stride * 2, last_end - end + 1)
    while stride > 1 and @total(start, end + stride - 1) >= count { stride /= 2 }
    end += stride
  }

  none
}

// The latest narrow totals.
pub fn History.latest(self, size: Size) -> [Total] { @narrow[@newest + 1 - size..=@newest] }

// Appends some counts, which mustn't be negative. It may forget the ticks before `needed_from`.
pub fn History.extend(edit self, counts: [Int], needed_from: Int) {
  proved require stream.are_valid(counts)
  claim @counts == old @counts + counts and @oldest <= max(old @oldest, needed_from)

  @make_room(counts.size, needed_from)
  spec all = @counts + counts
  proof stream.appending_adds_to_totals(@counts, counts)
  var done = 0
  if not @is_wide() {
    done = rows.accumulate(counts, @narrow[@newest], edit @narrow[@newest + 1..][..counts.size])
    @newest += done
    if done < counts.size { @wide = @narrow[..=@newest].map(total => i128(total)) }
  }

  spec was_wide = @wide.size > 0
  for at, count in counts[done..] {
    invariant @oldest + @newest == @counts.size + done + at and was_wide == (@wide.size > 0)
    invariant if was_wide {
      @wide.size == @newest + 1 and are_wide_totals(@wide, all, @oldest)
    }

    @wide.push(@wide[@newest] + count)
    @newest += 1
  }

  @counts = proof_only(all)
}

// Appends one count, which mustn't be negative. Room has to have been made for it.
pub inline fn History.push(edit self, count: Int) {
  proved require count >= 0
  claim @counts == old @counts + [count] and @oldest <= old @oldest

  latest = @narrow[@newest]
  if @is_wide() or count > max_total - latest {
    @extend([count], @oldest)
    return
  }

  @narrow[@newest + 1] = latest + i32(count)
  @newest += 1
  @counts = proof_only(@counts + [count])
}

// Appends any number of zeros, and forgets all but the last `kept` ticks and their margin. The
// stream has to end in that many zeros already. It leaves room for one tick.
pub fn History.skip_zeros(edit self, ticks: Size, kept: Size) {
  proved require stream.window(@counts, kept + margin, @counts.size) == 0
  claim @counts == old @counts + stream.zeros(ticks) and @oldest == @counts.size - kept - margin

  newest = kept + margin
  self = History {
    oldest: @now() + ticks - newest,
    newest,
    narrow: List.filled(newest + 1, 0),
    counts: proof_only(@counts + stream.zeros(ticks)),
  }

  @grow_for(1)
}

// Lets `push_if` take this many more ticks, if the totals are narrow. Room has to have been made
// for them, and any other change to the history needs a new allowance.
pub fn History.allow(edit self, ticks: Size) {
  claim @has_fresh_allowance() and @allowed_until() <= @counts.size + ticks
  claim @counts == old @counts and @oldest == old @oldest

  @allowed = if @is_wide() { 0 } else { @newest + ticks }
  @running = @narrow[@newest]
}

// Appends one count, if it's allowed, isn't negative, leaves the totals narrow and passes a test.
// The test is given the last `depth` totals, and the new one.
pub inline fn History.push_if(
  edit self,
  count: Int,
  depth: Size,
  passes: fn([Total], u32) -> Bool,
) -> Bool {
  proved require @has_fresh_allowance()
  claim @has_fresh_allowance()
    and @allowed_until() == old @allowed_until()
    and @oldest == old @oldest
  claim if result {
    count >= 0 and @counts == old @counts + [count] and @counts.size <= @allowed_until()
  } else {
    identical(self, old self)
  }

  claim if result {
    not (old self).is_wide()
      and passes((old self).latest(depth), u32(item(old @narrow, old @newest) + count))
  }

  if @newest >= @allowed or (count >> 31) != 0 { return false }
  edit recent = @narrow[@newest + 1 - depth..@newest + 2]
  total = u32(count) + u32(@running)
  if total > max_total or not passes(recent[..depth], total) { return false }
  recent[depth] = i32(total)
  @running = total
  @newest += 1
  proof stream.appending_adds_to_totals(@counts, [count])
  @counts = proof_only(@counts + [count])
  true
}

// It may forget the ticks before `needed_from`.
pub fn History.make_room(edit self, ticks: Size, needed_from: Int) {
  claim @counts == old @counts and @oldest <= max(old @oldest, needed_from)
  claim @newest + ticks + lanes < @narrow.size

  if @newest + ticks + lanes < @narrow.size { return }
  @release_before(needed_from)
  if @narrow.size > 4 * @newest + usual_room { @shrink() }
  @grow_for(ticks)
}

// Gives back the room that a dropped length needed. Ticks are only released when the room runs out,
// so it would otherwise go on filling with old ones.
fn History.shrink(edit self) {
  @allowed = 0
  @narrow = copy @narrow[..=@newest]
  @coarse = copy @coarse[..@whole_grains]
  @wide.shrink_to_fit()
}

fn History.grow_for(edit self, ticks: Size) {
  claim @newest + ticks + lanes < @narrow.size

  @narrow.grow_to(@newest + ticks + lanes + 1, 0)
  @coarse.grow_to(@narrow.size / grain + lanes, 0)
}

pub fn History.update_coarse(edit self) {
  claim @has_fresh_grains() and @counts == old @counts and @oldest == old @oldest

  if @is_wide() { return }
  whole = @newest / grain + 1
  from = @narrow[@whole_grains * grain..][..(whole - @whole_grains) * grain]
  for at, edit total in @coarse[@whole_grains..whole] { total = from[at * grain] }
  @coarse[whole] = @narrow[@newest]
  @whole_grains = whole
}

// Ticks are only dropped once they're over half of the list, so that moving the rest costs a
// constant amount for each tick.
fn History.release_before(edit self, tick: Int) {
  claim @counts == old @counts and @oldest <= max(old @oldest, tick)

  stale_grains = (tick - margin - @oldest) / grain
  stale = stale_grains * grain
  if stale * 2 <= @newest { return }
  @oldest += stale
  @newest -= stale
  if @wide.is_empty() {
    @whole_grains = max(0, @whole_grains - stale_grains)
    rows.move_to_front(edit @narrow, stale, @newest + 1)
    rows.move_to_front(edit @coarse, stale_grains, @whole_grains)
    return
  }

  @whole_grains = 0
  @wide.remove_range(0, stale)
  if @wide[@newest] - @wide[0] <= max_total {
    for at, total in @wide { @narrow[at] = i32(total - @wide[0]) }
    @wide = []
  }
}

// The claims above are written in these terms.

spec fn are_narrow_totals(totals: [Total], newest: Int, counts: [Int], oldest: Int) -> Bool {
  every at in 0..=newest {
    item(totals, at) <= max_total
      and item(totals, at) == events_before(counts, oldest + at) - events_before(counts, oldest)
  }
}

spec fn are_wide_totals(totals: [i128], counts: [Int], oldest: Int) -> Bool {
  every at, total in totals {
    total - totals[0] == events_before(counts, oldest + at) - events_before(counts, oldest)
  }
}

// Those of the ends that come before a tick. No window ends at tick 0.
pub spec fn Ends.before(self, tick: Int) -> Ends {
  Ends { ..self, last: max(0, min(tick - 1, @last)) }
}

// Whether it has every tick of the windows of this length with these ends.
pub spec fn History.keeps(self, length: Int, ends: Ends) -> Bool {
  @oldest <= ends.first - length and ends.last <= @counts.size
}

// `push_if` won't make the stream longer than this.
pub spec fn History.allowed_until(self) -> Int { @oldest + @allowed }

// Whether `allow` has seen every change but those of `push_if`.
pub spec fn History.has_fresh_allowance(self) -> Bool {
  @newest >= @allowed or (@wide.size == 0 and @running == item(@narrow, @newest))
}

// Whether `update_coarse` has seen every tick.
pub spec fn History.has_fresh_grains(self) -> Bool {
  @wide.size > 0 or every at in 0..=@newest / grain + 1 {
    item(@coarse, at) == item(@narrow, min(at * grain, @newest))
  }
}

pub proof fn History.narrow_windows_are_exact(self, length: Int) {
  require not @is_wide() and length >= 0
  claim every end in length..=@newest {
    rows.window_total(@narrow, length, end) == stream.window(@counts, length, @oldest + end)
      and rows.window_total(@narrow, length, end) <= max_total
  }

  claim every end in @oldest + length..=@counts.size {
    stream.window(@counts, length, end) == rows.window_total(@narrow, length, end - @oldest)
  }
}

// A window holds no more than any whole grains that cover it.
pub proof fn History.grains_hold_window(self, length: Int, end: Int, grains: Int, last_grain: Int) {
  require not @is_wide(), @has_fresh_grains(), @oldest <= end - length <= end <= @counts.size
  require (last_grain - grains) * grain <= end - length - @oldest,
    end - @oldest <= last_grain * grain
  require last_grain <= @newest / grain + 1
  claim stream.window(@counts, length, end) <= rows.window_total(@coarse, grains, last_grain)
}

pub proof fn History.latest_are_exact(self, size: Size) {
  require not @is_wide() and size <= margin + 1
  claim rows.never_fall(@latest(size))
  claim every at in 0..size {
    item(@latest(size), at)
      == events_before(@counts, @counts.size + 1 - size + at) - events_before(@counts, @oldest)
  }
}
