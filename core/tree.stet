// The shifted aggregation tree, which decides where a close look is needed. levels.stet explains
// its nodes. Counts come in through tree_ticks.stet and tree_batches.stet, and both leave it to
// tree_checks.stet to look for hits.

part tree_batches, tree_checks, tree_lemmas, tree_ticks

import ./bands
import ./changes { Change, is_set }
import ./episodes { OpenEpisodes }
import ./history { Ends, History, margin }
import ./hit { Hit, Threshold }
import ./levels { Level, Shift, are_levels_of, levels_of, longest_below, max_shift }
import ./nodes
import ./rows { lanes }
import ./schedule { Schedule }
import ./screen { Screen, longest_medium, longest_short }
import ./shifts { is_shift, node_end, shift_for }
import ./stream { has_no_hits }

pub type Tree {
  history: History,
  pub readonly schedule: Schedule,
  levels: List<Level>,
  screen: Screen,
  // The tick of the last flush, from which all nodes are shifted.
  pub readonly flushed: Int = 0,
  // The screen has ruled out each short or medium window that ends after these ticks.
  short_suspect: Int = 0,
  medium_suspect: Int = 0,
  // The tick at which the levels have to be checked, even if the screen sees nothing.
  next_check: Int = 0,
  // Whether the last piece of a batch began many episodes. Each length's runs have to be put in
  // their places among a piece's episodes, so the next piece is then a small one.
  is_crowded: Bool = false,
}
  claim are_levels_of(@levels, @schedule.thresholds)
  claim @levels.size > 0 and @schedule.began <= @flushed
  claim every threshold in @schedule.thresholds {
    threshold.length <= longest_below(@levels, @levels.size)
      and @screen.watches(threshold.length, threshold.count)
  }

pub fn Tree.new(thresholds: [Threshold]) -> Tree {
  proved require is_set(thresholds)
  claim result.given() == [Change { tick: 0, thresholds }] and result.counts().size == 0
  claim result.is_ready(OpenEpisodes())

  Tree {
    history: History(),
    schedule: Schedule(thresholds),
    screen: Screen(thresholds),
    levels: levels_of(thresholds),
  }
}

// Reports the hits from the nodes that aren't complete yet. The next nodes are shifted from here.
pub fn Tree.flush(edit self, edit open: OpenEpisodes, on_hit: fn(Hit)) {
  proved require @is_ready(open)
  claim @carries_on(old self, open, old open)
  claim @counts() == old @counts() and @flushed == @counts().size

  @medium_suspect = @now()  // The screen hasn't seen a row that's incomplete.
  @check_levels(@now(), :all_nodes, edit open, on_hit)
}

// Replaces the thresholds from the next tick on. The tree has to have just been flushed. `_open` is
// only for the claims.
pub fn Tree.change(edit self, thresholds: [Threshold], _open: OpenEpisodes) {
  proved require @is_ready(_open) and @flushed == @counts().size
  proved require is_set(thresholds)
  claim @is_ready(_open) and @counts() == old @counts() and @flushed == old @flushed
  claim @given() == old @given() + [Change { tick: @counts().size, thresholds }]
  claim @horizon_at(@counts().size) == (old self).horizon_at(@counts().size)

  spec change = Change { tick: @counts().size, thresholds }
  proof changes.only_the_past_matters(@given(), @given() + [change], @counts().size)
  @schedule.change(thresholds, @now())
  (@levels, @screen) = (levels_of(thresholds), Screen(thresholds))
  @restart_checks()
}

pub fn Tree.now(self) -> Int { @history.now() }

// The level with the longest windows, which is checked least often.
inline fn Tree.top(self) -> read Level { @levels[@levels.size - 1] }

// No hit that's still to be reported starts before this tick.
pub inline fn Tree.horizon(self) -> Int {
  proved require @flushed <= @counts().size
  claim result == @horizon_at(@counts().size)

  @schedule.horizon(@checked(@top().shift, @now()))
}

// The end of a level's latest node at the tick `now`. Every window of the level that ends by then
// has been reported or ruled out.
fn Tree.checked(self, shift: Shift, now: Int) -> Int {
  proved require is_shift(shift) and @flushed <= now
  claim result == node_end(shift, @flushed, now) by {
    shifts.masking_finds_node_end(shift, @flushed, now)
  }

  now - ((now - @flushed) & (shift - 1))
}

// The claims above and in the parts are written in these terms.

// The whole stream so far.
pub spec fn Tree.counts(self) -> [Int] { @history.counts }

// Every set of thresholds that it has had.
pub spec fn Tree.given(self) -> [Change] { @schedule.given }

// What holds between calls.
pub spec fn Tree.is_ready(self, open: OpenEpisodes) -> Bool {
  now = @counts().size
  @has_reported(open, now)
    and @has_screened(now)
    and @is_soon_enough(@next_check, now)
    and @allows_only_routine_ticks()
    and (open.size() == 0 or @sees_horizon_move(@next_check, now))
}

// What each call but `change` promises: the tree is ready again, it has kept its schedule, and no
// episode has been closed.
pub spec fn Tree.carries_on(
  self,
  earlier: Tree,
  open: OpenEpisodes,
  earlier_open: OpenEpisodes,
) -> Bool {
  @is_ready(open) and identical(@schedule, earlier.schedule) and open.closed == earlier_open.closed
}

// Whether `hits` are just those of the nodes that end by `tick`.
pub spec fn are_reported(
  hits: [Hit],
  given: [Change],
  counts: [Int],
  flushed: Int,
  tick: Int,
) -> Bool {
  opaque

  every hit: Hit {
    is_checked = hit.end <= node_end(shift_for(hit.end - hit.start), flushed, tick)
    hits.count_of(hit) == Int(is_checked and stream.is_hit(given, counts, hit))
  }
}

// Every window that ends by here has been checked, at the time `tick`.
pub spec fn Tree.checked_at(self, tick: Int) -> Int {
  node_end(shift_for(@longest()), @flushed, tick)
}

pub spec fn Tree.horizon_at(self, tick: Int) -> Int { changes.horizon(@given(), @checked_at(tick)) }

pub spec fn Tree.longest(self) -> Int { max(1, longest_below(@levels, @levels.size)) }

pub spec fn Tree.closes_nothing_since(self, earlier: Tree, open: OpenEpisodes) -> Bool {
  open.size() == 0 or @horizon_at(@counts().size) == earlier.horizon_at(earlier.counts().size)
}
