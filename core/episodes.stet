// Gathers overlapping hits into episodes. The hits may arrive in any order.

import ./hit { Hit, outranks }

// Hits that share a tick, directly or through other hits. Together they cover the ticks from
// `start` up to but not including `end`. `peak` is the one with the greatest ratio.
pub data Episode { start: Int, end: Int, hit_count: Int, peak: Hit }

// The episodes that a later hit could still join, in order.
pub type OpenEpisodes { episodes: Deque<Episode> }

pub fn OpenEpisodes.new() -> OpenEpisodes { OpenEpisodes { episodes: Deque() } }

pub fn OpenEpisodes.list(self) -> List<Episode> { @episodes.map(episode => episode) }

// Makes one episode of the hit and all the episodes that it overlaps.
pub fn OpenEpisodes.add(edit self, hit: Hit) {
  // Hits are reported soon after they end, so this doesn't go far.
  var at = @episodes.size
  while at > 0 and @episodes[at - 1].start >= hit.end { at -= 1 }

  alone = Episode { start: hit.start, end: hit.end, hit_count: 1, peak: hit }
  if at == 0 or @episodes[at - 1].end <= hit.start {
    @episodes.insert(at, alone)
    return
  }

  at -= 1
  @episodes[at].absorb(alone)
  while at > 0 and @episodes[at - 1].end > hit.start {
    later = @episodes.remove(at)
    at -= 1
    @episodes[at].absorb(later)
  }
}

// Removes and returns the episodes that end by `tick`. No later hit may start before `tick`.
pub fn OpenEpisodes.close_before(edit self, tick: Int) -> List<Episode> {
  var closed = List<Episode>()
  while not @episodes.is_empty() and @episodes[0].end <= tick { closed.push(@episodes.remove(0)) }
  closed
}

fn Episode.absorb(edit self, other: Episode) {
  @start = min(@start, other.start)
  @end = max(@end, other.end)
  @hit_count += other.hit_count
  if outranks(other.peak, @peak) { @peak = other.peak }
}
