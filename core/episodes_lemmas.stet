// What it means to merge a run with the episodes that it overlaps.

part of episodes

// Whether `episodes[from..to]` are exactly the ones that the run overlaps.
spec fn overlaps_only(episodes: [Episode], from: Int, to: Int, run: Episode) -> Bool {
  every at, episode in episodes {
    (at < from) == (episode.end <= run.start) and (at >= to) == (episode.start >= run.end)
  }
}

// Whether `merged` sums up the run and `episodes[from..to]`.
spec fn is_merger(merged: Episode, episodes: [Episode], from: Int, to: Int, run: Episode) -> Bool {
  0 <= from <= to <= episodes.size
    and merged.start == (if from == to { run.start } else { min(run.start, episodes[from].start) })
    and merged.end == (if from == to { run.end } else { max(run.end, episodes[to - 1].end) })
    and merged.hit_count == run.hit_count + episodes[from..to].sum(episode => episode.hit_count)
    and (merged.peak == run.peak or any at in from..to { episodes[at].peak == merged.peak })
    and not is_better_peak(run.peak, merged.peak)
    and every at in from..to { not is_better_peak(episodes[at].peak, merged.peak) }
}

proof fn ranking_is_transitive(low: Hit, middle: Hit, high: Hit) {
  claim if not is_better_peak(low, middle) and not is_better_peak(middle, high) {
    not is_better_peak(low, high)
  }
}
