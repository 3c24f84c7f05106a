// Why merging a run with the episodes that it overlaps leaves the right episodes.

part of episodes

// Whether `episodes[from..to]` are exactly the ones that the run overlaps.
spec fn overlaps_only(episodes: [Episode], from: Int, to: Int, run: Episode) -> Bool {
  every at, episode in episodes {
    (at < from) == (episode.end <= run.start) and (at >= to) == (episode.start >= run.end)
  }
}

// Whether `merged` sums up the run and `episodes[from..to]`.
spec fn is_merger(merged: Episode, episodes: [Episode], from: Int, to: Int, run: Episode) -> Bool {
  0 <= from <= to <= episodes.size
    and merged.start == (if from == to { run.start } else { min(run.start, episodes[from].start) })
    and merged.end == (if from == to { run.end } else { max(run.end, episodes[to - 1].end) })
    and merged.hit_count == run.hit_count + episodes[from..to].sum(episode => episode.hit_count)
    and (merged.peak == run.peak or any at in from..to { episodes[at].peak == merged.peak })
    and not is_better_peak(run.peak, merged.peak)
    and every at in from..to { not is_better_peak(episodes[at].peak, merged.peak) }
}

proof fn ranking_is_transitive(low: Hit, middle: Hit, high: Hit) {
  claim if not is_better_peak(low, middle) and not is_better_peak(middle, high) {
    not is_better_peak(low, high)
  }
}

// `added` are the run's hits.
proof fn merging_keeps_episodes(
  episodes: [Episode],
  from: Int,
  to: Int,
  merged: Episode,
  run: Episode,
  hits: [Hit],
  added: [Hit],
) {
  require are_episodes_of(episodes, hits), overlaps_only(episodes, from, to, run)
  require is_merger(merged, episodes, from, to, run), run.start < run.end, run.bounds(added)
  require added.has(run.peak) or (from < to and run.peak == episodes[from].peak)
  require run.is_unbroken(hits) or run.is_unbroken(added)
  claim are_episodes_of(episodes[..from] + [merged] + episodes[to..], hits + added)

  after = episodes[..from] + [merged] + episodes[to..]
  more = hits + added

  // Each old episode is before the merged one, after it, or inside it.
  prove every at, episode in episodes {
    if at < from {
      episode.end <= merged.start and after[at] == episode
    } else if at >= to {
      merged.end <= episode.start and after[at - to + from + 1] == episode
    } else {
      merged.start <= episode.start and episode.end <= merged.end
    }
  }

  prove after[from] == merged and every hit in added { merged.holds(hit) }

  // The others hold none of the run's hits.
  prove every at, episode in episodes {
    if at < from or at >= to { episode.describes(more) }
  } by {
    other_hits_change_nothing(episode, hits, added)
  }

  // The merged one holds the run's hits and the hits of its parts, and no others.
  prove merged.hit_count == more.count(each => merged.holds(each)) by {
    hit_counts_add_up(episodes, from, to, hits)
    count_same(hits, each => merged.holds(each), each => lies_in_one_of(each, episodes, from, to))
  }

  // Its peak is as good as each part's peak, and so as good as each part's hits.
  prove every at in from..to {
    every each in hits {
      if episodes[at].holds(each) { not is_better_peak(each, merged.peak) }
    }
  } by {
    // The part's own peak ranks between the two.
    ranking_is_transitive(each, episodes[at].peak, merged.peak)
  }

  prove merged.has_best_peak(more)

  // Any cut through it goes through one of its parts, or through the run.
  prove every cut in run.start + 1..run.end { is_crossed(cut, more) }
  prove every episode in episodes { episode.is_unbroken(more) }
  prove merged.is_unbroken(more)
}

proof fn other_hits_change_nothing(episode: Episode, hits: [Hit], added: [Hit]) {
  require episode.describes(hits), every hit in added { not episode.holds(hit) }
  claim episode.describes(hits + added)
}

// Whether a hit lies in one of `episodes[from..to]`.
spec fn lies_in_one_of(hit: Hit, episodes: [Episode], from: Int, to: Int) -> Bool {
  any at, episode in episodes { from <= at < to and episode.holds(hit) }
}

proof fn hit_counts_add_up(episodes: [Episode], from: Int, to: Int, hits: [Hit]) {
  require are_episodes_of(episodes, hits), 0 <= from <= to <= episodes.size
  claim episodes[from..to].sum(episode => episode.hit_count)
    == hits.count(each => lies_in_one_of(each, episodes, from, to))
  decreases to - from

  if from < to { hit_counts_add_up(episodes, from, to - 1, hits) }
}

// An episode ends where one of its hits does.
pub proof fn OpenEpisodes.none_outlast_the_hits(self, tick: Int) {
  require every hit in @hits { hit.end <= tick }
  claim every episode in @episodes { episode.end <= tick }

  prove every at, episode in @episodes.items() {
    (@closed + @episodes.items())[@closed.size + at] == episode and episode.describes(@hits)
  }
}
