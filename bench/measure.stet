// How the benchmarks time a run, and sum up the hits that it found.

import bursts { Hit }

// Stands for a set of hits that's too large to keep. Their order doesn't matter.
pub data Digest { hits_heard: Int = 0, checksum: u64 = 0 }

pub fn Digest.hear(edit self, hit: Hit) {
  @hits_heard += 1
  @checksum +%= fingerprint(hit)
}

// A start of 0 would wipe out the window's end, so it counts as 1.
pub fn fingerprint(hit: Hit) -> u64 {
  (u64(max(hit.start, 1)) *% u64(hit.end)) ^ u64.wrap(hit.total)
}

// Prints how long a run over this many ticks took for each.
pub fn timed<E>(label: Str, ticks: Int, run: fn() -> Digest fails E) -> Digest fails E {
  started = Clock.monotonic()
  digest = run()
  nanoseconds = nanoseconds_each(Clock.monotonic() - started, ticks)
  Console.print("{label}: {nanoseconds.to_fixed(1)} ns a tick, {digest.hits_heard} hits")
  digest
}

pub fn nanoseconds_each(spent: Duration, ticks: Int) -> F64 {
  F64(spent.micros()) * 1000.0 / F64(ticks)
}
