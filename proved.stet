// This file is only here for its proofs, which join the claims of the Detector's calls into ones
// about a whole stream. The package's users can't import it.

import ./bursts { Detector, Episode, Found, Threshold }

pub type Call = push(Int) | feed(List<Int>) | flush

// However a stream is batched and flushed, the episodes that come out are those of exactly its
// hits.
pub fn run(thresholds: [Threshold], calls: [Call]) -> List<Episode> {
  claim succeeds
    == (thresholds.size > 0
      and bursts.are_usable(thresholds)
      and counts_of(calls).all(count => count >= 0))
  claim if succeeds {
    any found: Found { found.explains(result, thresholds, counts_of(calls)) }
  }

  var detector = Detector(thresholds), episodes = List<Episode>()
  for at, call in calls {
    invariant detector.thresholds() == thresholds and detector.closed() == episodes
    invariant detector.counts() == counts_of(calls[..at])

    prove counts_of(calls) == counts_of(calls[..at]) + call.counts() + counts_of(calls[at + 1..])
    episodes += match call {
      :push(count) => detector.push(count)
      :feed(counts) => detector.feed(counts)
      :flush => detector.flush()
    }
  }

  episodes + detector.finish()
}

pub spec fn counts_of(calls: [Call]) -> [Int] { calls.flat_map(call => call.counts()) }

pub spec fn Call.counts(self) -> [Int] {
  match self {
    :push(count) => [count]
    :feed(counts) => counts
    :flush => []
  }
}
