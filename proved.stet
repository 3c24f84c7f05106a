// This file is only here for its proofs, which join the claims of the Detector's calls into ones
// about a whole stream. The package's users can't import it.

import ./bursts { Detector, Episode, Found, Hit, Threshold }
import ./core/changes { Change, agree_before, is_held }
import ./core/episodes { are_apart, are_episodes_of, is_crossed }
import ./core/reports { Reports }
import ./core/stream

pub type Call = push(Int) | feed(List<Int>) | quiet(Int) | flush | change(List<Threshold>)

// However a stream is batched, flushed and changed, the episodes that come out are those of exactly
// its hits.
pub fn run(thresholds: [Threshold], calls: [Call]) -> List<Episode> {
  claim succeeds
    == (thresholds.size > 0
      and bursts.are_usable(thresholds)
      and counts_of(calls).all(count => count >= 0)
      and every at, call in calls { call.is_usable(counts_of(calls[..at]).size) })
  claim if succeeds {
    any found: Found {
      found.explains(result, given_by(thresholds, calls), counts_of(calls))
    }
  }

  var detector = Detector(thresholds), episodes = List<Episode>()
  for at, call in calls {
    invariant detector.given() == given_by(thresholds, calls[..at])
      and detector.closed() == episodes
    invariant detector.counts() == counts_of(calls[..at])

    prove counts_of(calls) == counts_of(calls[..at]) + call.counts() + counts_of(calls[at + 1..])
    episodes += match call {
      :push(count) => detector.push(count)
      :feed(counts) => detector.feed(counts)
      :quiet(ticks) => detector.feed_quiet(ticks)
      :flush => detector.flush()
      :change(set) => detector.change_thresholds(set)
    }
  }

  episodes + detector.finish()
}

// Two ways to batch and flush the same counts end with the very same episodes, if each length has
// the same threshold at each tick. So it makes no difference to change to the set that's in force,
// or to one that no tick sees.
pub fn batching_makes_no_difference(
  first: [Threshold],
  one: [Call],
  other_first: [Threshold],
  other: [Call],
) -> Bool {
  spec counts = counts_of(one)
  spec our_sets = given_by(first, one)
  spec their_sets = given_by(other_first, other)
  claim if succeeds
      and counts == counts_of(other)
      and agree_before(our_sets, their_sets, counts.size) {
    result
  }

  (ours, theirs) = (run(first, one), run(other_first, other))
  prove every found: Found {
    every also: Found {
      if agree_before(our_sets, their_sets, counts.size)
          and found.explains(ours, our_sets, counts)
          and also.explains(theirs, their_sets, counts) {
        ours == theirs
      }
    }
  } by {
    changes.only_the_past_matters(our_sets, their_sets, counts.size)
    a_stream_has_one_answer(our_sets, counts, found, ours, also, theirs)
  }

  ours == theirs
}

// Changing to the set that's in force leaves each length's threshold at each tick as it was.
pub proof fn repeating_a_set_changes_nothing(given: [Change], again: Change, now: Int) {
  require given.last() is some(latest)
    and latest.tick <= again.tick
    and latest.thresholds == again.thresholds
  claim agree_before(given, given + [again], now)
}

// The record that the Detector's claims call `hits()` is made of just what a closure hears.
pub fn closure_hears_what_is_recorded(hits: [Hit]) -> ProofOnly<Bool> {
  claim result

  var sent = Reports(), heard = List<Hit>(), record: ProofOnly<List<Hit>> = proof_only([])
  for hit in hits { sent.send(hit, each => heard.push(each)) }
  sent.add_to(edit record)
  proof_only(heard == hits and record == hits)
}

// No hit is lost or counted twice, and none is parted from one that it overlaps.
pub proof fn each_hit_is_in_one_episode(gathered: [Episode], hits: [Hit]) {
  require are_episodes_of(gathered, hits)
  claim every hit in hits { gathered.count(episode => episode.holds(hit)) == 1 }

  claim every episode in gathered {
    every hit in hits {
      episode.holds(hit) == (hit.start < episode.end and episode.start < hit.end)
    }
  }
}

pub spec fn counts_of(calls: [Call]) -> [Int] { calls.flat_map(call => call.counts()) }

pub spec fn Call.counts(self) -> [Int] {
  match self {
    :push(count) => [count]
    :feed(counts) => counts
    :quiet(ticks) => stream.zeros(ticks)
    :flush | :change(_) => []
  }
}

// Whether a call's set or stretch is one that a stream of `now` ticks accepts.
pub spec fn Call.is_usable(self, now: Int) -> Bool {
  match self {
    :change(set) => set.size > 0 and bursts.are_usable(set)
    :quiet(ticks) => ticks >= 0 and now + ticks <= 1 << 47
    else => true
  }
}

// The first set, and then each one that the calls change to.
pub spec fn given_by(first: [Threshold], calls: [Call]) -> [Change] {
  last = calls.last() else return [Change { tick: 0, thresholds: first }]
  earlier = calls[..calls.size - 1]
  :change(thresholds) = last else return given_by(first, earlier)
  given_by(first, earlier) + [Change { tick: counts_of(earlier).size, thresholds }]
}

proof fn a_stream_has_one_answer(
  given: [Change],
  counts: [Int],
  found: Found,
  ours: [Episode],
  also: Found,
  theirs: [Episode],
) {
  require found.explains(ours, given, counts), also.explains(theirs, given, counts)
  claim ours == theirs

  hits = found.hits
  order_of_hits_is_ignored(theirs, also.hits, hits)
  prove every hit in hits {
    hits.count_of(hit) > 0 and hit.occurs_in(counts) and is_held(given, hit)
  }

  prove has_one_for_each_window(hits)
  prove every episode in ours { theirs.has(episode) } by { both_have(episode, ours, theirs, hits) }
  same_members_are_in_same_order(ours, theirs)
}

spec fn has_one_for_each_window(hits: [Hit]) -> Bool {
  every hit in hits {
    every other in hits {
      if hit.start == other.start and hit.end == other.end { hit == other }
    }
  }
}

proof fn order_of_hits_is_ignored(gathered: [Episode], hits: [Hit], shuffled: [Hit]) {
  require are_episodes_of(gathered, hits), is_permutation(shuffled, hits)
  claim are_episodes_of(gathered, shuffled)
}

// An episode ends just where no hit lies across, so the one that holds its peak has the same ticks.
proof fn both_have(episode: Episode, ours: [Episode], theirs: [Episode], hits: [Hit]) {
  require are_episodes_of(ours, hits), are_episodes_of(theirs, hits)
  require ours.has(episode), has_one_for_each_window(hits)
  claim theirs.has(episode)

  prove not is_crossed(episode.start, hits) and not is_crossed(episode.end, hits)

  if theirs.first_where(each => each.holds(episode.peak)) is some(other) {
    prove not is_crossed(other.start, hits) and not is_crossed(other.end, hits)
  }
}

proof fn same_members_are_in_same_order(ours: [Episode], theirs: [Episode]) {
  require are_apart(ours), are_apart(theirs)
  require every episode in ours { theirs.has(episode) },
    every episode in theirs { ours.has(episode) }
  claim ours == theirs

  same_members_sorted(ours, theirs, (a, b) => a.start < b.start)
}
