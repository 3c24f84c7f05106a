// Checks the levels' new nodes, and plans when that next has to be done.

part of tree

// Which of the new nodes a check takes in. A flush cuts short those that aren't complete yet.
type Scope = complete_nodes | all_nodes

// Checks the nodes that end after the tick `before`, and plans the next check.
simd fn Tree.check_levels(
  edit self,
  before: Int,
  scope: Scope,
  edit open: OpenEpisodes,
  on_hit: fn(Hit),
) {
  proved require @has_reported(open, before)
  proved require @has_screened(@counts().size)
    and (scope == :complete_nodes or @medium_suspect == @counts().size)
  claim @carries_on(old self, open, old open)
  claim @counts() == old @counts() and (scope == :complete_nodes or @flushed == @counts().size)

  now = @now()
  @history.update_coarse()
  proof @hits_are_suspected(now)

  // The longest windows go first, since their hits make an episode that covers most of the others.
  for at, level in reverse @levels {
    invariant open.closed == old open.closed and open.waiting.size == 0
    invariant @has_checked_above(longest_below(@levels, at), open.hits, before, scope)

    prove level.has_lengths_above(longest_below(@levels, at), @schedule.thresholds)
    prove level.longest <= longest_below(@levels, @levels.size)
    proof bands.listed_bands_are_from(level.bands, @schedule.thresholds)
    checked = @checked(level.shift, before)
    end = if scope == :all_nodes { now } else { @checked(level.shift, now) }
    if end == checked or checked >= @last_suspect(level) {
      proof @skipped_level_has_no_hits(level, longest_below(@levels, at), open.hits, before, scope)
      continue
    }

    ends = Ends { first: checked + 1, last: end }
    proof @schedule.each_held_hit_has_one_rule()
    nodes.find_band_hits(@history, @schedule, level.bands, ends, edit open, on_hit)
  }

  if scope == :all_nodes { @flushed = now }
  prove @has_reported(open, now) and @has_screened(now)
  shift = @shift_to_watch(open.size() > 0)
  @next_check = @checked(shift, now) + shift
  @history.make_room(max_shift, @horizon())
  @allow_routine_ticks()
}

fn Tree.last_suspect(self, level: Level) -> Int {
  if level.longest <= longest_short { return @short_suspect }
  if level.longest <= longest_medium { @medium_suspect } else { @now() }
}

// The least shift among the nodes that matter even if the screen sees nothing more: those that hold
// a suspect, and those that move the horizon toward an open episode's end.
fn Tree.shift_to_watch(self, has_episodes: Bool) -> Shift {
  proved require @flushed <= @counts().size
  claim if has_episodes {
    @sees_horizon_move(node_end(result, @flushed, @counts().size) + result, @counts().size)
  }

  claim is_shift(result)
    and @is_soon_enough(node_end(result, @flushed, @counts().size) + result, @counts().size)

  now = @now()
  if @checked(lanes / 2, now) < @short_suspect { return 1 }
  shift: Shift = if @checked(max_shift / 2, now) < @medium_suspect { lanes } else { max_shift }
  if has_episodes { min(shift, @top().shift) } else { shift }
}

// Starts the checks afresh from this tick, when every hit so far has been reported but the old plan
// no longer fits the levels or the history.
inline fn Tree.restart_checks(edit self) {
  proved require @flushed <= @counts().size

  now = @now()
  @flushed = now

  // The screen has ruled nothing out, so it can only vouch for the windows that end after now.
  @short_suspect = now
  @medium_suspect = now

  // The next tick is soon enough for any level, and its check plans the one after.
  @next_check = now + 1
  @allow_routine_ticks()
}

// Lets `push_routine` take the ticks before the next one that ends a row or needs a check.
inline fn Tree.allow_routine_ticks(edit self) {
  proved require @flushed <= @counts().size
  claim @allows_only_routine_ticks()
    and @counts() == old @counts()
    and @history.oldest == old @history.oldest

  now = @now()
  @history.allow(min(@next_check, @checked(lanes, now) + lanes) - now - 1)
}
