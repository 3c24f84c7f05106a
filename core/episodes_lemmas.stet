// Why merging a hit with the episodes that it overlaps leaves the right episodes.

part of episodes

// Whether `episodes[from..to]` are exactly the ones that the hit overlaps.
spec fn overlaps_only(episodes: [Episode], from: Int, to: Int, hit: Hit) -> Bool {
  every at, episode in episodes {
    (at < from) == (episode.end <= hit.start) and (at >= to) == (episode.start >= hit.end)
  }
}

// Whether `merged` sums up the hit and `episodes[from..to]`.
spec fn is_merger(merged: Episode, episodes: [Episode], from: Int, to: Int, hit: Hit) -> Bool {
  0 <= from <= to <= episodes.size
    and merged.start == (if from == to { hit.start } else { min(hit.start, episodes[from].start) })
    and merged.end == (if from == to { hit.end } else { max(hit.end, episodes[to - 1].end) })
    and merged.hit_count == 1 + episodes[from..to].sum(episode => episode.hit_count)
    and (merged.peak == hit or any at in from..to { episodes[at].peak == merged.peak })
    and not is_better_peak(hit, merged.peak)
    and every at in from..to { not is_better_peak(episodes[at].peak, merged.peak) }
}

proof fn ranking_is_transitive(low: Hit, middle: Hit, high: Hit) {
  claim if not is_better_peak(low, middle) and not is_better_peak(middle, high) {
    not is_better_peak(low, high)
  }

  lower_gap = low.total * middle.threshold - middle.total * low.threshold
  upper_gap = middle.total * high.threshold - high.total * middle.threshold
  gap = low.total * high.threshold - high.total * low.threshold
  prove gap * middle.threshold == lower_gap * high.threshold + upper_gap * low.threshold
}

proof fn suffix_is_apart(front: [Episode], back: [Episode]) {
  require are_apart(front + back)
  claim are_apart(back)

  prove every at, episode in back { (front + back)[front.size + at] == episode }
}

proof fn merging_keeps_episodes(
  episodes: [Episode],
  from: Int,
  to: Int,
  merged: Episode,
  hit: Hit,
  hits: [Hit],
) {
  require are_episodes_of(episodes, hits), overlaps_only(episodes, from, to, hit)
  require is_merger(merged, episodes, from, to, hit)
  claim are_episodes_of(episodes[..from] + [merged] + episodes[to..], hits + [hit])

  after = episodes[..from] + [merged] + episodes[to..]
  more = hits + [hit]
  prove every at, episode in episodes {
    if at < from {
      episode.end <= merged.start and after[at] == episode
    } else if at >= to {
      merged.end <= episode.start and after[at - to + from + 1] == episode
    } else {
      merged.start <= episode.start and episode.end <= merged.end
    }
  }

  prove after[from] == merged
  prove are_apart(after)
  prove every each in more {
    any episode in after { episode.holds(each) }
  }

  prove every each in hits { merged.holds(each) == is_held(each, episodes, from, to) }
  prove merged.hit_count == more.count(each => merged.holds(each)) by {
    hit_counts_add_up(episodes, from, to, hits)
    count_same(hits, each => merged.holds(each), each => is_held(each, episodes, from, to))
  }

  prove every at in from..to {
    every each in hits {
      if episodes[at].holds(each) { not is_better_peak(each, merged.peak) }
    }
  } by {
    ranking_is_transitive(each, episodes[at].peak, merged.peak)
  }

  prove merged.has_best_peak(more)
  prove every episode in episodes { episode.is_unbroken(more) } by {
    stays_unbroken(episode, hits, hit)
  }

  prove every cut in hit.start + 1..hit.end { is_crossed(cut, more) }
  prove merged.is_unbroken(more)
  prove every at, episode in episodes { from <= at < to or episode.describes(more) }
}

proof fn stays_unbroken(episode: Episode, hits: [Hit], hit: Hit) {
  require episode.is_unbroken(hits)
  claim episode.is_unbroken(hits + [hit])
}

spec fn is_held(hit: Hit, episodes: [Episode], from: Int, to: Int) -> Bool {
  any at, episode in episodes { from <= at < to and episode.holds(hit) }
}

proof fn hit_counts_add_up(episodes: [Episode], from: Int, to: Int, hits: [Hit]) {
  require are_episodes_of(episodes, hits), 0 <= from <= to <= episodes.size
  claim episodes[from..to].sum(episode => episode.hit_count)
    == hits.count(each => is_held(each, episodes, from, to))
  decreases to - from

  if from < to {
    hit_counts_add_up(episodes, from, to - 1, hits)
    holds_one_more(episodes, from, to, hits)
  }
}

proof fn holds_one_more(episodes: [Episode], from: Int, to: Int, hits: [Hit]) {
  require are_apart(episodes), 0 <= from < to <= episodes.size
  claim hits.count(each => is_held(each, episodes, from, to))
    == hits.count(each => is_held(each, episodes, from, to - 1))
      + hits.count(each => episodes[to - 1].holds(each))
}
