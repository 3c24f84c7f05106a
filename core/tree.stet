// The shifted aggregation tree, which decides where a close look is needed. levels.stet explains
// its nodes.

part tree_lemmas

import ./bands
import ./changes { Change, is_set }
import ./episodes { OpenEpisodes }
import ./history { History, margin }
import ./hit { Hit, Threshold }
import ./levels { Level, Shift, are_levels_of, levels_of, longest_below, max_shift }
import ./nodes
import ./rows { Span, lanes }
import ./schedule { Schedule }
import ./screen { Screen, longest_medium, longest_short }
import ./shifts { is_shift, node_end, shift_for }
import ./stream { has_no_hits }

// A smaller batch than this is quicker to take a tick at a time.
const min_batch = 32

// A large batch is taken in pieces of this size, so that history doesn't pile up.
const max_piece = 4096

pub type Tree {
  history: History,
  pub readonly schedule: Schedule,
  levels: List<Level>,
  screen: Screen,
  // The tick of the last flush, from which all nodes are shifted.
  pub readonly flushed: Int = 0,
  // The screen has ruled out each short or medium window that ends after these ticks.
  short_suspect: Int = 0,
  medium_suspect: Int = 0,
  // The tick at which the levels have to be checked, even if the screen sees nothing.
  next_check: Int = 0,
  // Whether the last piece of a batch began many episodes. Each length's runs have to be put in
  // their places among a piece's episodes, so the next piece is then a small one.
  is_crowded: Bool = false,
}
  claim are_levels_of(@levels, @schedule.thresholds)
  claim @levels.size > 0 and @schedule.began <= @flushed
  claim every threshold in @schedule.thresholds {
    threshold.length <= longest_below(@levels, @levels.size)
      and @screen.watches(threshold.length, threshold.count)
  }

pub fn Tree.new(thresholds: [Threshold]) -> Tree {
  proved require is_set(thresholds)
  claim result.given() == [Change { tick: 0, thresholds }] and result.counts().size == 0
  claim result.is_ready(OpenEpisodes())

  Tree {
    history: History(),
    schedule: Schedule(thresholds),
    screen: Screen(thresholds),
    levels: levels_of(thresholds),
  }
}

// Replaces the thresholds from the next tick on. The tree has to have just been flushed. `_open` is
// only for the claims.
pub fn Tree.change(edit self, thresholds: [Threshold], _open: OpenEpisodes) {
  proved require @is_ready(_open) and @flushed == @counts().size
  proved require is_set(thresholds)
  claim @is_ready(_open) and @counts() == old @counts() and @flushed == old @flushed
  claim @given() == old @given() + [Change { tick: @counts().size, thresholds }]
  claim @horizon_at(@counts().size) == (old self).horizon_at(@counts().size)

  spec change = Change { tick: @counts().size, thresholds }
  proof changes.only_the_past_matters(@given(), @given() + [change], @counts().size)
  @schedule.change(thresholds, @now())
  (@levels, @screen) = (levels_of(thresholds), Screen(thresholds))
  @restart_checks()
}

pub fn Tree.now(self) -> Int { @history.now() }

// The level with the longest windows, which is checked least often.
inline fn Tree.top(self) -> read Level { @levels[@levels.size - 1] }

// No hit that's still to be reported starts before this tick.
pub inline fn Tree.horizon(self) -> Int {
  proved require @flushed <= @counts().size
  claim result == @horizon_at(@counts().size)

  @schedule.horizon(@checked(@top().shift, @now()))
}

// The end of a level's latest node at the tick `now`. Every window of the level that ends by then
// has been reported or ruled out.
fn Tree.checked(self, shift: Shift, now: Int) -> Int {
  proved require is_shift(shift) and @flushed <= now
  claim result == node_end(shift, @flushed, now) by {
    shifts.masking_finds_node_end(shift, @flushed, now)
  }

  now - ((now - @flushed) & (shift - 1))
}

// Appends one tick if it's routine, as most are: whatever its count, it needs no check, so there's
// nothing else to do. It never takes a negative count. `_open` is only for the claims.
pub inline fn Tree.push_routine(edit self, count: Int, _open: OpenEpisodes) -> Bool {
  proved require @is_ready(_open)
  claim @carries_on(old self, _open, _open)
  claim @closes_nothing_since(old self, _open)
  claim if result {
    count >= 0 and @counts() == old @counts() + [count]
  } else {
    identical(self, old self)
  }

  is_taken = @history.push_if(
    count,
    longest_short,
    (earlier, total) => not @screen.may_have_short_hit(earlier, count, total),
  )
  proof if is_taken {
    (old self).routine_tick_has_no_short_hit(count)
    @appending_changes_no_hits(old self, [count], _open)
    @unplanned_tick_needs_no_check(_open)  // The allowance ends before the next check.
  }

  is_taken
}

// Appends one tick, and reports the hits from each node that it completes. It returns false only if
// no episode can have become final.
pub inline fn Tree.push(edit self, count: Int, edit open: OpenEpisodes, on_hit: fn(Hit)) -> Bool {
  proved require @is_ready(open) and count >= 0
  claim @carries_on(old self, open, old open)
  claim @counts() == old @counts() + [count]
  claim result or (identical(open, old open) and @closes_nothing_since(old self, open))

  @history.push(count)
  proof @appending_changes_no_hits(old self, [count], open)
  now = @now()
  if @history.is_wide() or @sees_short_hit() { (@short_suspect, @next_check) = (now, now) }

  ends_row = @checked(lanes, now) == now
  if @history.is_wide() or (ends_row and @may_see_medium_hit()) {
    (@medium_suspect, @next_check) = (now, now)
  }

  if now < @next_check {
    proof @unplanned_tick_needs_no_check(open)
    @allow_routine_ticks()
    return false
  }

  @check_levels(now - 1, :complete_nodes, edit open, on_hit)
  true
}

inline fn Tree.sees_short_hit(self) -> Bool {
  spec now = @counts().size
  proved require not @history.is_wide()
  claim result or @has_no_short_hits(now, now)

  @screen.has_short_hit(@history.latest(longest_short + 1))
}

inline fn Tree.may_see_medium_hit(self) -> Bool {
  spec now = @counts().size
  proved require not @history.is_wide()
  claim result or @has_no_medium_hits(now + 1 - lanes, now)

  // What the screen says of these totals holds of the stream.
  proof @history.latest_are_exact(longest_medium + lanes)
  @screen.may_have_medium_hit(@history.latest(longest_medium + lanes))
}

// Appends some ticks, and reports the hits from each node that they complete.
pub fn Tree.extend(edit self, counts: [Int], edit open: OpenEpisodes, on_hit: fn(Hit)) {
  proved require @is_ready(open) and stream.are_valid(counts)
  claim @carries_on(old self, open, old open) and @counts() == old @counts() + counts

  if counts.size < min_batch {
    for at, count in counts {
      // The claims hold of the counts that have been taken so far.
      invariant @carries_on(old self, open, old open) and @counts() == old @counts() + counts[..at]

      if not @push_routine(count, open) { _ = @push(count, edit open, on_hit) }
    }

    return
  }

  var done: Size = 0
  while done < counts.size {
    decreases counts.size - done

    // The prover can find this, but only by a long search, which each importer would repeat.
    invariant done <= counts.size
      and @counts() == old @counts() + counts[..done]
      and @carries_on(old self, open, old open)

    piece = counts[done..].first_items(if @is_crowded { max_shift } else { max_piece })
    done += piece.size
    (before, episodes_before) = (@now(), open.size())
    spec earlier = self
    @history.extend(piece, @horizon())
    proof @appending_changes_no_hits(earlier, piece, open)
    (@short_suspect, @medium_suspect) = (@now(), @now())
    @check_levels(before, :complete_nodes, edit open, on_hit)
    @is_crowded = open.size() - episodes_before > piece.size / max_shift
  }
}

// Reports the hits from the nodes that aren't complete yet. The next nodes are shifted from here.
pub fn Tree.flush(edit self, edit open: OpenEpisodes, on_hit: fn(Hit)) {
  proved require @is_ready(open)
  claim @carries_on(old self, open, old open)
  claim @counts() == old @counts() and @flushed == @counts().size

  @medium_suspect = @now()  // The screen hasn't seen a row that's incomplete.
  @check_levels(@now(), :all_nodes, edit open, on_hit)
}

// Appends some zeros, and flushes. Only the first of them can share a window with an event, so the
// rest are skipped.
pub fn Tree.extend_quiet(edit self, ticks: Size, edit open: OpenEpisodes, on_hit: fn(Hit)) {
  proved require @is_ready(open)
  claim @carries_on(old self, open, old open)
  claim @counts() == old @counts() + stream.zeros(ticks) and @flushed == @counts().size

  longest = @top().longest
  fed = min(ticks, longest + margin)
  zeros = List.filled(min(fed, max_piece), 0)
  var done: Size = 0
  while done < fed {
    decreases fed - done
    invariant done <= fed and @counts() == old @counts() + stream.zeros(done)
    invariant @carries_on(old self, open, old open)
    invariant @longest() == longest

    piece = zeros.first_items(fed - done)
    prove piece == stream.zeros(piece.size)
    proof stream.zeros_add_up(done, piece.size)
    @extend(piece, edit open, on_hit)
    done += piece.size
  }

  @flush(edit open, on_hit)
  if fed == ticks { return }
  proof stream.zeros_add_no_events(old @counts(), fed)
  proof stream.zeros_add_up(fed, ticks - fed)
  @skip_zeros(ticks - fed, open)
}

// Appends some zeros without looking at them. The tree has to have just been flushed, and to have
// no event in its longest window or the margin before it. `_open` is only for the claims.
fn Tree.skip_zeros(edit self, ticks: Size, _open: OpenEpisodes) {
  proved require @is_ready(_open) and @flushed == @counts().size and ticks > 0
  proved require stream.window(@counts(), @longest() + margin, @counts().size) == 0
  claim @carries_on(old self, _open, _open)
  claim @counts() == old @counts() + stream.zeros(ticks) and @flushed == @counts().size

  proof @skipped_zeros_have_no_hits(ticks, _open)
  @history.skip_zeros(ticks, @top().longest)
  proof @schedule.open_windows_have_a_length_in_force(@counts().size)
  @restart_checks()
}

// Which of the new nodes a check takes in. A flush cuts short those that aren't complete yet.
type Scope = complete_nodes | all_nodes

// Checks the nodes that end after the tick `before`, and plans the next check.
simd fn Tree.check_levels(
  edit self,
  before: Int,
  scope: Scope,
  edit open: OpenEpisodes,
  on_hit: fn(Hit),
) {
  proved require @has_reported(open, before)
  proved require @has_screened(@counts().size)
    and (scope == :complete_nodes or @medium_suspect == @counts().size)
  claim @carries_on(old self, open, old open)
  claim @counts() == old @counts() and (scope == :complete_nodes or @flushed == @counts().size)

  now = @now()
  @history.update_coarse()
  proof @hits_are_suspected(now)

  // The longest windows go first, since their hits make an episode that covers most of the others.
  for at, level in reverse @levels {
    invariant open.closed == old open.closed and open.waiting.size == 0
    invariant @has_checked_above(longest_below(@levels, at), open.hits, before, scope)

    prove level.has_lengths_above(longest_below(@levels, at), @schedule.thresholds)
    prove level.longest <= longest_below(@levels, @levels.size)
    proof bands.listed_bands_are_from(level.bands, @schedule.thresholds)
    checked = @checked(level.shift, before)
    end = if scope == :all_nodes { now } else { @checked(level.shift, now) }
    if end == checked or checked >= @last_suspect(level) {
      proof @skipped_level_has_no_hits(level, longest_below(@levels, at), open.hits, before, scope)
      continue
    }

    ends = Span { first: checked + 1 - @history.oldest, last: end - @history.oldest }
    proof @schedule.each_held_hit_has_one_rule()
    nodes.check(@history, @schedule, level.bands, ends, edit open, on_hit)
  }

  if scope == :all_nodes { @flushed = now }
  prove @has_reported(open, now) and @has_screened(now)
  shift = @shift_to_watch(open.size() > 0)
  @next_check = @checked(shift, now) + shift
  @history.make_room(max_shift, @horizon())
  @allow_routine_ticks()
}

fn Tree.last_suspect(self, level: Level) -> Int {
  if level.longest <= longest_short { return @short_suspect }
  if level.longest <= longest_medium { @medium_suspect } else { @now() }
}

// The least shift among the nodes that matter even if the screen sees nothing more: those that hold
// a suspect, and those that move the horizon toward an open episode's end.
fn Tree.shift_to_watch(self, has_episodes: Bool) -> Shift {
  proved require @flushed <= @counts().size
  claim if has_episodes {
    @sees_horizon_move(node_end(result, @flushed, @counts().size) + result, @counts().size)
  }

  claim is_shift(result)
    and @is_soon_enough(node_end(result, @flushed, @counts().size) + result, @counts().size)

  now = @now()
  if @checked(lanes / 2, now) < @short_suspect { return 1 }
  shift: Shift = if @checked(max_shift / 2, now) < @medium_suspect { lanes } else { max_shift }
  if has_episodes { min(shift, @top().shift) } else { shift }
}

// Starts the checks afresh from this tick, when every hit so far has been reported but the old plan
// no longer fits the levels or the history.
inline fn Tree.restart_checks(edit self) {
  now = @now()
  @flushed = now

  // The screen has ruled nothing out, so it can only vouch for the windows that end after now.
  @short_suspect = now
  @medium_suspect = now

  // The next tick is soon enough for any level, and its check plans the one after.
  @next_check = now + 1
  @allow_routine_ticks()
}

// Lets `push_routine` take the ticks before the next one that ends a row or needs a check.
inline fn Tree.allow_routine_ticks(edit self) {
  proved require @flushed <= @counts().size
  claim @allows_only_routine_ticks()
    and @counts() == old @counts()
    and @history.oldest == old @history.oldest

  now = @now()
  @history.allow(min(@next_check, @checked(lanes, now) + lanes) - now - 1)
}

// The whole stream so far.
pub spec fn Tree.counts(self) -> [Int] { @history.counts }

// Every set of thresholds that it has had.
pub spec fn Tree.given(self) -> [Change] { @schedule.given }

// What holds between calls.
pub spec fn Tree.is_ready(self, open: OpenEpisodes) -> Bool {
  now = @counts().size
  @has_reported(open, now)
    and @has_screened(now)
    and @is_soon_enough(@next_check, now)
    and @allows_only_routine_ticks()
    and (open.size() == 0 or @sees_horizon_move(@next_check, now))
}

// What each call but `change` promises: the tree is ready again, it has kept its schedule, and no
// episode has been closed.
pub spec fn Tree.carries_on(
  self,
  earlier: Tree,
  open: OpenEpisodes,
  earlier_open: OpenEpisodes,
) -> Bool {
  @is_ready(open) and identical(@schedule, earlier.schedule) and open.closed == earlier_open.closed
}

// Whether `hits` are just those of the nodes that end by `tick`.
pub spec fn are_reported(
  hits: [Hit],
  given: [Change],
  counts: [Int],
  flushed: Int,
  tick: Int,
) -> Bool {
  opaque

  every hit: Hit {
    is_checked = hit.end <= node_end(shift_for(hit.end - hit.start), flushed, tick)
    hits.count_of(hit) == Int(is_checked and stream.is_hit(given, counts, hit))
  }
}

// Every window that ends by here has been checked, at the time `tick`.
pub spec fn Tree.checked_at(self, tick: Int) -> Int {
  node_end(shift_for(@longest()), @flushed, tick)
}

pub spec fn Tree.horizon_at(self, tick: Int) -> Int { changes.horizon(@given(), @checked_at(tick)) }

pub spec fn Tree.longest(self) -> Int { max(1, longest_below(@levels, @levels.size)) }

pub spec fn Tree.closes_nothing_since(self, earlier: Tree, open: OpenEpisodes) -> Bool {
  open.size() == 0 or @horizon_at(@counts().size) == earlier.horizon_at(earlier.counts().size)
}
