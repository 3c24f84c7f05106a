// Gathers overlapping hits into episodes. The hits arrive in runs, in any order. A run is a chain
// of overlapping hits, summed up as the episode that they would make by themselves.

part episodes_lemmas

import ./hit { Hit, is_better_peak, outranks }
import ./reports { Reports }

// Room for this many episodes is too little to be worth giving back.
const usual_room = 64

// Hits that share a tick, directly or through other hits. Together they cover the ticks from
// `start` up to but not including `end`. `peak` is the one with the greatest ratio.
pub data Episode { start: Int, end: Int, hit_count: Int, peak: Hit }

// The episodes that a later hit could still join, in order.
pub type OpenEpisodes {
  episodes: Deque<Episode>,
  // The most episodes that there have been since the Deque last shrank. It has room for that many.
  room: Size = 0,
  // The hits that have been reported, and are waiting for their run to be added.
  pub readonly waiting: ProofOnly<List<Hit>> = proof_only([]),
  // All the other hits that were ever reported, and all the episodes that were ever closed.
  pub readonly hits: ProofOnly<List<Hit>> = proof_only([]),
  pub readonly closed: ProofOnly<List<Episode>> = proof_only([]),
}
  claim are_episodes_of(@closed + @episodes.items(), @hits)

pub fn OpenEpisodes.new() -> OpenEpisodes {
  claim result.closed.size == 0 and result.hits.size == 0 and result.waiting.size == 0

  OpenEpisodes { episodes: Deque() }
}

pub fn OpenEpisodes.size(self) -> Size { @episodes.size }

pub fn OpenEpisodes.list(self) -> List<Episode> {
  claim are_episodes_of(@closed + result, @hits) and are_apart(result)
  claim every tick: Int {
    if @end_after(tick) {
      every episode in result { episode.end > tick }
    }
  }

  // A copy of the Deque would take as long as all of its room, however little is in use.
  @episodes.map(episode => episode)
}

// Notes the hits that the caller has been told of. A loop keeps its own Reports until it's done,
// since even a write to a proof-only field here would stop it from being vectorized.
pub inline fn OpenEpisodes.record(edit self, take reports: Reports) {
  claim @waiting == old @waiting + reports.hits and @hits == old @hits and @closed == old @closed

  reports.add_to(edit @waiting)
}

// Makes one episode of the run and all the episodes that it overlaps.
pub fn OpenEpisodes.add(edit self, run: Episode) {
  require run.start < run.end
  proved require run.sums_up(@waiting) and @can_take(run.start, run.end)
  claim @hits == old @hits + old @waiting and @waiting.size == 0 and @closed == old @closed

  spec before = @episodes.items()
  (_from, _to) = merge(edit @episodes, run)
  @room = max(@room, @episodes.size)
  proof merging_keeps_episodes(
    @closed + before,
    @closed.size + _from,
    @closed.size + _to,
    @episodes[_from],
    run,
    @hits,
    @waiting,
  )
  (@hits, @waiting) = (proof_only(@hits + @waiting), proof_only([]))
}

// Whether the latest episode has all the ticks from `start` up to but not including `end`.
pub inline fn OpenEpisodes.latest_covers(self, start: Int, end: Int) -> Bool {
  claim if result { are_linked(start, end, @hits) }

  @episodes.last() is some(latest) and latest.start <= start and end <= latest.end
}

// Adds a run that starts inside the latest episode and has a lower ratio than its peak, as most do.
// It returns false for any other run, and does nothing.
pub inline fn OpenEpisodes.add_lesser(
  edit self,
  start: Int,
  end: Int,
  hit_count: Int,
  most: i32,
  threshold: i32,
) -> Bool {
  proved require hit_count == @waiting.size and start < end and @can_take(start, end)
  proved require every hit in @waiting {
    start <= hit.start and hit.end <= end and hit.total <= most and hit.threshold == threshold
  }

  claim @closed == old @closed
  claim if result {
    @hits == old @hits + old @waiting and @waiting.size == 0
  } else {
    @hits == old @hits and @waiting == old @waiting
  }

  spec before = @closed + @episodes.items()
  edit latest = @episodes.last() else return false
  peak_total = Int.of(latest.peak.total) else return false
  if not (latest.start <= start < latest.end) { return false }
  if i128(most) * latest.peak.threshold >= i128(peak_total) * threshold { return false }
  latest.end = max(latest.end, end)
  latest.hit_count += hit_count

  // The result is that of merging a run whose peak is the episode's own.
  spec run = Episode { start, end, hit_count, peak: latest.peak }
  proof merging_keeps_episodes(before, before.size - 1, before.size, latest, run, @hits, @waiting)
  prove @closed + @episodes.items() == before[..before.size - 1] + [latest] + before[before.size..]
  (@hits, @waiting) = (proof_only(@hits + @waiting), proof_only([]))
  true
}

// Returns the range of episodes that were replaced by one.
fn merge(edit episodes: Deque<Episode>, run: Episode) -> (Int, Int) {
  spec before = old episodes.items()
  proved require are_apart(episodes.items()) and run.start < run.end
  claim 0 <= result.0 <= result.1 <= before.size and result.0 < episodes.size
  claim episodes.items() == before[..result.0] + [episodes[result.0]] + before[result.1..]
  claim overlaps_only(before, result.0, result.1, run)
  claim is_merger(episodes[result.0], before, result.0, result.1, run)

  // Hits are reported soon after they end, so this doesn't go far.
  var to = episodes.size
  while to > 0 and episodes[to - 1].start >= run.end {
    invariant 0 <= to <= before.size and every at in to..before.size { before[at].start >= run.end }

    to -= 1
  }

  if to == 0 or episodes[to - 1].end <= run.start {
    episodes.insert(to, run)
    return (to, to)
  }

  var from = to - 1
  episodes[from].absorb(run)
  while from > 0 and episodes[from - 1].end > run.start {
    invariant 0 <= from < to and from < episodes.size and before[from].end > run.start
    invariant episodes.items() == before[..from] + [episodes[from]] + before[to..]

    // The episode at `from` sums up the run and all that it has absorbed so far.
    invariant is_merger(episodes[from], before, from, to, run)

    later = episodes.remove(from)
    from -= 1
    episodes[from].absorb(later)
    prove every other: Hit {
      if not is_better_peak(other, later.peak) { not is_better_peak(other, episodes[from].peak) }
    } by {
      ranking_is_transitive(other, later.peak, episodes[from].peak)
    }
  }

  (from, to)
}

// Removes and returns the episodes that end by `tick`. No later hit may start before `tick`.
pub fn OpenEpisodes.close_before(edit self, tick: Int) -> List<Episode> {
  claim @closed == old @closed + result and @hits == old @hits and @waiting == old @waiting
  claim end_by(result, tick)
  claim @end_after(tick) and @size() <= old @size()

  var ended: Size = 0
  while ended < @episodes.size and @episodes[ended].end <= tick {
    invariant ended <= @episodes.size and end_by(@episodes.items()[..ended], tick)

    ended += 1
  }

  // If a large list grew bit by bit, the allocator would keep some MB of the blocks that it
  // outgrew.
  var closed = List<Episode>()
  closed.reserve(ended)
  while closed.size < ended {
    invariant closed.size <= ended and closed + @episodes.items() == old @episodes.items()

    closed.push(@episodes.remove(0))
  }

  // Room is only given back once most of it is spare, so that moving the rest costs a constant
  // amount for each episode.
  if @room > 4 * @episodes.size + usual_room {
    @episodes.shrink_to_fit()
    @room = @episodes.size
  }

  @closed = proof_only(@closed + closed)
  closed
}

fn Episode.absorb(edit self, other: Episode) {
  @start = min(@start, other.start)
  @end = max(@end, other.end)
  @hit_count += other.hit_count
  if outranks(other.peak, @peak) { @peak = other.peak }
}

// What it means to gather hits. The episodes don't overlap, so just one of them holds each hit.
pub spec fn are_episodes_of(episodes: [Episode], hits: [Hit]) -> Bool {
  are_apart(episodes)
    and (every hit in hits {
      any episode in episodes { episode.holds(hit) }
    })
    and every episode in episodes { episode.describes(hits) }
}

pub spec fn are_apart(episodes: [Episode]) -> Bool {
  every at, episode in episodes {
    episode.start < episode.end
      and every earlier in 0..at { episodes[earlier].end <= episode.start }
  }
}

pub spec fn Episode.holds(self, hit: Hit) -> Bool { @start <= hit.start and hit.end <= @end }

pub spec fn Episode.describes(self, hits: [Hit]) -> Bool {
  @hit_count == hits.count(hit => @holds(hit)) and @has_best_peak(hits) and @is_unbroken(hits)
}

pub spec fn Episode.has_best_peak(self, hits: [Hit]) -> Bool {
  hits.has(@peak) and @holds(@peak) and every hit in hits {
    if @holds(hit) { not is_better_peak(hit, @peak) }
  }
}

// Wherever the episode might be cut in two, some hit lies across the cut.
pub spec fn Episode.is_unbroken(self, hits: [Hit]) -> Bool { are_linked(@start, @end, hits) }

pub spec fn are_linked(start: Int, end: Int, hits: [Hit]) -> Bool {
  every cut in start + 1..end { is_crossed(cut, hits) }
}

pub spec fn is_crossed(cut: Int, hits: [Hit]) -> Bool {
  any hit in hits { hit.start < cut < hit.end }
}

// Whether a run is made of just these hits.
pub spec fn Episode.sums_up(self, hits: [Hit]) -> Bool { hits.has(@peak) and @bounds(hits) }

pub spec fn Episode.bounds(self, hits: [Hit]) -> Bool {
  @hit_count == hits.size and every hit in hits { @holds(hit) and not is_better_peak(hit, @peak) }
}

// Whether a run over these ticks would be unbroken, and clear of every closed episode.
pub spec fn OpenEpisodes.can_take(self, start: Int, end: Int) -> Bool {
  end_by(@closed, start) and (are_linked(start, end, @hits) or are_linked(start, end, @waiting))
}

pub spec fn OpenEpisodes.end_after(self, tick: Int) -> Bool {
  every episode in @episodes { episode.end > tick }
}

pub spec fn end_by(episodes: [Episode], tick: Int) -> Bool {
  every episode in episodes { episode.end <= tick }
}
