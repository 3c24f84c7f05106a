// Takes a stream a tick at a time. The screen looks at each, so that most need no check.

part of tree

// Appends one tick if it's routine, as most are: whatever its count, it needs no check, so there's
// nothing else to do. It never takes a negative count. `_open` is only for the claims.
pub inline fn Tree.push_routine(edit self, count: Int, _open: OpenEpisodes) -> Bool {
  proved require @is_ready(_open)
  claim @carries_on(old self, _open, _open)
  claim @closes_nothing_since(old self, _open)
  claim if result {
    count >= 0 and @counts() == old @counts() + [count]
  } else {
    identical(self, old self)
  }

  is_taken = @history.push_if(
    count,
    longest_short,
    (earlier, total) => not @screen.may_have_short_hit(earlier, count, total),
  )
  proof if is_taken {
    (old self).routine_tick_has_no_short_hit(count)
    @appending_changes_no_hits(old self, [count], _open)
    @unplanned_tick_needs_no_check(_open)  // The allowance ends before the next check.
  }

  is_taken
}

// Appends one tick, and reports the hits from each node that it completes. It returns false only if
// no episode can have become final.
pub inline fn Tree.push(edit self, count: Int, edit open: OpenEpisodes, on_hit: fn(Hit)) -> Bool {
  proved require @is_ready(open) and count >= 0
  claim @carries_on(old self, open, old open)
  claim @counts() == old @counts() + [count]
  claim result or (identical(open, old open) and @closes_nothing_since(old self, open))

  @history.push(count)
  proof @appending_changes_no_hits(old self, [count], open)
  now = @now()
  if @history.is_wide() or @sees_short_hit() { (@short_suspect, @next_check) = (now, now) }

  ends_row = @checked(lanes, now) == now
  if @history.is_wide() or (ends_row and @may_see_medium_hit()) {
    (@medium_suspect, @next_check) = (now, now)
  }

  if now < @next_check {
    proof @unplanned_tick_needs_no_check(open)
    @allow_routine_ticks()
    return false
  }

  @check_levels(now - 1, :complete_nodes, edit open, on_hit)
  true
}

inline fn Tree.sees_short_hit(self) -> Bool {
  spec now = @counts().size
  proved require not @history.is_wide()
  claim result or @has_no_short_hits(now, now)

  @screen.has_short_hit(@history.latest(longest_short + 1))
}

inline fn Tree.may_see_medium_hit(self) -> Bool {
  spec now = @counts().size
  proved require not @history.is_wide()
  claim result or @has_no_medium_hits(now + 1 - lanes, now)

  // What the screen says of these totals holds of the stream.
  proof @history.latest_are_exact(longest_medium + lanes)
  @screen.may_have_medium_hit(@history.latest(longest_medium + lanes))
}
