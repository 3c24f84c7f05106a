// Turns a stream into the calls that give it to a detector.

import random
import ../core/hit { Threshold }
import ./streams { Stream }

pub type Call = push(Int) | feed(List<Int>) | quiet(Size) | flush | change(List<Threshold>)

pub fn Call.ticks(self) -> Size {
  match self {
    :push(_) => 1
    :feed(counts) => counts.size
    :quiet(ticks) => ticks
    :flush | :change(_) => 0
  }
}

pub fn Call.flushes(self) -> Bool {
  match self {
    :push(_) | :feed(_) => false
    :quiet(_) | :flush | :change(_) => true
  }
}

// The kind of call that a test wants next. `feed` takes up to that many ticks, and `quiet` up to
// that many of the zeros that come next.
pub type Choice = push | feed(Size) | quiet(Size) | flush

pub fn any_choice(edit rng: random.Rng) -> Choice {
  match rng.below(60) {
    0 => :flush
    1..=3 => :feed(rng.below(2 << rng.below(10)))
    else => :push
  }
}

// Each of the stream's changes comes at its own tick, and the last call flushes.
pub fn calls_for(stream: Stream, choose: fn() -> Choice) -> List<Call> {
  var calls = List<Call>(), now = 0
  for change in stream.changes {
    calls += calls_to_give(stream.counts[now..change.tick], choose)
    calls.push(:change(change.thresholds))
    now = change.tick
  }

  calls += calls_to_give(stream.counts[now..], choose)
  if calls.last() is some(last) and not last.flushes() { calls.push(:flush) }
  calls
}

fn calls_to_give(counts: [Int], choose: fn() -> Choice) -> List<Call> {
  var calls = List<Call>(), now = 0
  while now < counts.size {
    call = choose().call_on(counts[now..])
    now += call.ticks()
    calls.push(call)
  }

  calls
}

fn Choice.call_on(self, ahead: [Int]) -> Call {
  match self {
    :push => :push(ahead[0])
    :feed(most) => :feed(ahead.first_items(most))
    :quiet(most) => {
      ticks = ahead.first_items(most)
      :quiet(ticks.find_where(count => count != 0) else ticks.size)
    }
    :flush => :flush
  }
}
