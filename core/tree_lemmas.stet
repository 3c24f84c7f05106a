// What the tree's parts have to agree on, and why they go on agreeing.

part of tree

// Whether the nodes that end by `tick` have been checked, and the later ones still can be.
spec fn Tree.has_reported(self, open: OpenEpisodes, tick: Int) -> Bool {
  0 <= @flushed <= tick <= @counts().size
    and open.waiting.size == 0
    and are_reported(open.hits, @given(), @counts(), @flushed, tick)
    and episodes.end_by(open.closed, @horizon_at(tick))
    and @history.oldest <= @horizon_at(tick)
}

// Whether the suspects take in every short hit up to `tick`, and every medium one in a whole row.
spec fn Tree.has_screened(self, tick: Int) -> Bool {
  @has_no_short_hits(@short_suspect + 1, tick)
    and @has_no_medium_hits(@medium_suspect + 1, node_end(lanes, @flushed, tick))
}

spec fn Tree.has_no_short_hits(self, first_end: Int, last_end: Int) -> Bool {
  has_no_hits(@schedule.thresholds, @counts(), 1, longest_short, first_end, last_end)
}

spec fn Tree.has_no_medium_hits(self, first_end: Int, last_end: Int) -> Bool {
  has_no_hits(
    @schedule.thresholds,
    @counts(),
    longest_short + 1,
    longest_medium,
    first_end,
    last_end,
  )
}

// Whether a check comes by the end of each node that's open at `tick` and may hold a hit already.
spec fn Tree.is_soon_enough(self, check: Int, tick: Int) -> Bool {
  check <= node_end(max_shift, @flushed, tick) + max_shift
    and (@medium_suspect <= node_end(shift_for(longest_medium), @flushed, tick)
      or check <= node_end(lanes, @flushed, tick) + lanes)
    and (@short_suspect <= node_end(shift_for(longest_short), @flushed, tick) or check <= tick + 1)
}

// Whether a check comes by the end of the top level's node that's open at `tick`.
spec fn Tree.sees_horizon_move(self, check: Int, tick: Int) -> Bool {
  shift = shift_for(@longest())
  check <= node_end(shift, @flushed, tick) + shift
}

// Whether `push_routine` will stop short of the next check, and of the row's end.
spec fn Tree.allows_only_routine_ticks(self) -> Bool {
  (now, until) = (@counts().size, @history.allowed_until())
  @history.has_fresh_allowance()
    and (until <= now or until < min(@next_check, node_end(lanes, @flushed, now) + lanes))
}

proof fn Tree.appending_changes_no_hits(self, earlier: Tree, more: [Int], open: OpenEpisodes) {
  tick = earlier.counts().size

  require earlier.is_ready(open), @counts() == earlier.counts() + more
  require identical(@schedule, earlier.schedule), @flushed == earlier.flushed
  require @short_suspect == earlier.short_suspect, @medium_suspect == earlier.medium_suspect

  claim are_reported(open.hits, @given(), @counts(), @flushed, tick) and @has_screened(tick)

  prove every hit: Hit {
    if hit.end <= tick {
      stream.has(@counts(), hit) == stream.has(earlier.counts(), hit)
    }
  }
}

proof fn Tree.routine_tick_has_no_short_hit(self, count: Int) {
  require not @history.is_wide()

  earlier = @history.latest(longest_short)
  now = @counts().size + 1

  require @screen.rules_out_short(earlier, rows.item(earlier, longest_short - 1) + count)

  claim has_no_hits(@schedule.thresholds, @counts() + [count], 1, longest_short, now, now)

  @history.latest_are_exact(longest_short)
}

// The nodes that end before the next check hold no hits.
proof fn Tree.unplanned_tick_needs_no_check(self, open: OpenEpisodes) {
  now = @counts().size

  require @has_reported(open, now - 1), @has_screened(now)
  require @is_soon_enough(@next_check, now - 1), now < @next_check

  claim @has_reported(open, now) and @is_soon_enough(@next_check, now)

  @hits_are_suspected(now)
}

// A window that ends among the skipped zeros has no event, and every threshold is at least 1.
proof fn Tree.skipped_zeros_have_no_hits(self, ticks: Int, open: OpenEpisodes) {
  now = @counts().size
  all = @counts() + stream.zeros(ticks)

  require @is_ready(open), @flushed == now, ticks >= 0
  require stream.window(@counts(), @longest() + margin, now) == 0

  claim are_reported(open.hits, @given(), all, now + ticks, now + ticks)

  stream.zeros_add_no_events(@counts(), ticks)
  @schedule.each_held_hit_has_one_rule()
  prove every hit: Hit {
    stream.is_hit(@given(), all, hit) == stream.is_hit(@given(), @counts(), hit)
  }
}

// Partway through a check, the lengths above `below` are up to date, and the rest are as they were
// at the tick `before`.
spec fn Tree.has_checked_above(self, below: Int, hits: [Hit], before: Int, scope: Scope) -> Bool {
  every hit: Hit {
    length = hit.end - hit.start
    tick = if length > below { @counts().size } else { before }
    is_checked = (scope == :all_nodes and length > below)
      or hit.end <= node_end(shift_for(length), @flushed, tick)
    hits.count_of(hit) == Int(is_checked and stream.is_hit(@given(), @counts(), hit))
  }
}

// A level is skipped if it has no new node, or if the screen has ruled out all their windows.
proof fn Tree.skipped_level_has_no_hits(
  self,
  level: Level,
  below: Int,
  hits: [Hit],
  before: Int,
  scope: Scope,
) {
  now = @counts().size
  checked = node_end(level.shift, @flushed, before)
  end = if scope == :all_nodes { now } else { node_end(level.shift, @flushed, now) }

  require @flushed <= before <= now,
    @has_screened(now),
    scope == :complete_nodes or @medium_suspect == now
  require level.has_lengths_above(below, @schedule.thresholds)
  require @has_checked_above(level.longest, hits, before, scope)
  require checked >= end
    or (level.longest <= longest_short and checked >= @short_suspect)
    or (longest_short < level.longest <= longest_medium and checked >= @medium_suspect)

  claim @has_checked_above(below, hits, before, scope)

  @hits_are_suspected(now)
  prove every hit: Hit {
    if below < hit.end - hit.start <= level.longest
        and hit.end > @flushed
        and stream.is_hit(@given(), @counts(), hit) {
      shift_for(hit.end - hit.start) == level.shift
    }
  } by {
    @schedule.each_held_hit_has_one_rule()
  }
}

// A hit since the last flush also reaches the threshold in force, which the levels and the screen
// have.
proof fn Tree.hits_are_suspected(self, tick: Int) {
  require @has_screened(tick)
  claim every hit: Hit {
    length = hit.end - hit.start
    if hit.end > @flushed and stream.is_hit(@given(), @counts(), hit) {
      length <= @longest()
        and not (length <= longest_short and @short_suspect < hit.end <= tick)
        and not (longest_short < length <= longest_medium
          and @medium_suspect < hit.end <= node_end(lanes, @flushed, tick))
    }
  } by {
    @schedule.each_held_hit_has_one_rule()
    rule = @schedule.rule_for(hit)
    if hit.end > @flushed and stream.is_hit(@given(), @counts(), hit) {
      prove stream.times_hit(@schedule.thresholds, @counts(), Hit { ..hit, threshold: rule.count })
        == 1
    }
  }
}

pub proof fn Tree.checked_hits_are_reported(self, open: OpenEpisodes, hit: Hit) {
  require @is_ready(open),
    stream.is_hit(@given(), @counts(), hit),
    hit.end <= @checked_at(@counts().size)
  claim open.hits.count_of(hit) == 1

  @hits_are_suspected(@counts().size)
}

pub proof fn Tree.the_horizon_keeps_up(self, open: OpenEpisodes) {
  now = @counts().size

  require @is_ready(open)

  claim every end: Int {
    if end > @horizon_at(now) {
      any threshold in changes.in_force(@given(), end - 1) { now < end + threshold.length + 256 }
    }
  } by {
    if end <= @checked_at(now) {
      changes.a_watched_length_holds_back(@given(), end - 1, @checked_at(now))
    }
  }
}

// The hits end in the first half of the stretch, and the horizon is in the second.
pub proof fn Tree.a_long_stretch_outlasts_the_hits(
  self,
  open: OpenEpisodes,
  earlier: [Int],
  ticks: Int,
) {
  now = @counts().size

  require @is_ready(open), @flushed == now, @schedule.began <= earlier.size
  require @counts() == earlier + stream.zeros(ticks)
  require every threshold in @schedule.thresholds { ticks >= 2 * threshold.length }

  claim every hit in open.hits { hit.end <= @horizon_at(now) }

  stream.zeros_add_no_events(earlier, ticks)
  @schedule.each_held_hit_has_one_rule()
  @schedule.open_windows_have_a_length_in_force(now)
  prove every hit in open.hits {
    open.hits.count_of(hit) > 0 and stream.is_hit(@given(), @counts(), hit)
  }

  // A hit holds an event, so it starts before the stretch does.
  prove every hit in open.hits { 2 * (hit.end - earlier.size) <= ticks }
}
