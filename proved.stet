// This file is only here for its claim, which joins those of the Detector's calls into one
// about a whole stream. The package's users can't import it.

import ./bursts { Detector, Episode, Found, Threshold }

pub data Batch { counts: List<Int>, then_flush: Bool }

// However a stream is batched and flushed, the episodes that come out are those of exactly its
// hits.
pub fn run(thresholds: [Threshold], batches: [Batch]) -> List<Episode> {
  tested claim if succeeds {
    any found: Found {
      found.explains(result, thresholds, batches.flat_map(batch => batch.counts))
    }
  }

  var detector = Detector(thresholds), episodes = List<Episode>()
  for batch in batches {
    episodes += detector.feed(batch.counts)
    if batch.then_flush { episodes += detector.flush() }
  }

  episodes + detector.finish()
}
