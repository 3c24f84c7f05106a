// Why merging a hit with the episodes that it overlaps leaves the right episodes.

part of episodes

// Whether `episodes[from..to]` are exactly the ones that the hit overlaps.
spec fn overlaps_only(episodes: [Episode], from: Int, to: Int, hit: Hit) -> Bool {
  every at, episode in episodes {
    (at < from) == (episode.end <= hit.start) and (at >= to) == (episode.start >= hit.end)
  }
}

// Whether `merged` sums up the hit and `episodes[from..to]`.
spec fn is_merger(merged: Episode, episodes: [Episode], from: Int, to: Int, hit: Hit) -> Bool {
  0 <= from <= to <= episodes.size
    and merged.start == (if from == to { hit.start } else { min(hit.start, episodes[from].start) })
    and merged.end == (if from == to { hit.end } else { max(hit.end, episodes[to - 1].end) })
    and merged.hit_count == 1 + episodes[from..to].sum(episode => episode.hit_count)
    and (merged.peak == hit or any at in from..to { episodes[at].peak == merged.peak })
    and not is_better_peak(hit, merged.peak)
    and every at in from..to { not is_better_peak(episodes[at].peak, merged.peak) }
}

proof fn ranking_is_transitive(low: Hit, middle: Hit, high: Hit) {
  claim if not is_better_peak(low, middle) and not is_better_peak(middle, high) {
    not is_better_peak(low, high)
  }
}

proof fn merging_keeps_episodes(
  episodes: [Episode],
  from: Int,
  to: Int,
  merged: Episode,
  hit: Hit,
  hits: [Hit],
) {
  require are_episodes_of(episodes, hits), overlaps_only(episodes, from, to, hit)
  require is_merger(merged, episodes, from, to, hit)
  claim are_episodes_of(episodes[..from] + [merged] + episodes[to..], hits + [hit])

  after = episodes[..from] + [merged] + episodes[to..]
  more = hits + [hit]

  // Each old episode is before the merged one, after it, or inside it.
  prove every at, episode in episodes {
    if at < from {
      episode.end <= merged.start and after[at] == episode
    } else if at >= to {
      merged.end <= episode.start and after[at - to + from + 1] == episode
    } else {
      merged.start <= episode.start and episode.end <= merged.end
    }
  }

  // It holds the new hit and the hits of its parts, and no others.
  prove merged.hit_count == more.count(each => merged.holds(each)) by {
    hit_counts_add_up(episodes, from, to, hits)
    count_same(hits, each => merged.holds(each), each => is_held(each, episodes, from, to))
  }

  // Its peak is as good as each part's peak, and so as good as each part's hits.
  prove every at in from..to {
    every each in hits {
      if episodes[at].holds(each) { not is_better_peak(each, merged.peak) }
    }
  } by {
    ranking_is_transitive(each, episodes[at].peak, merged.peak)
  }

  prove merged.has_best_peak(more)

  // Any cut through it goes through one of its parts, or through the new hit.
  prove every episode in episodes { episode.is_unbroken(more) }

  prove every cut in hit.start + 1..hit.end { is_crossed(cut, more) }
}

spec fn is_held(hit: Hit, episodes: [Episode], from: Int, to: Int) -> Bool {
  any at, episode in episodes { from <= at < to and episode.holds(hit) }
}

proof fn hit_counts_add_up(episodes: [Episode], from: Int, to: Int, hits: [Hit]) {
  require are_episodes_of(episodes, hits), 0 <= from <= to <= episodes.size
  claim episodes[from..to].sum(episode => episode.hit_count)
    == hits.count(each => is_held(each, episodes, from, to))
  decreases to - from

  if from < to { hit_counts_add_up(episodes, from, to - 1, hits) }
}
