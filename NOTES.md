# Notes

## Open questions about the spec
- **Is a total that equals its threshold a hit?** The spec says both "fifty events in a second" and "exceeded its threshold". Here it is a hit: a threshold of 50 fires on 50 events.
- **Does flushing end the stream?** Here it doesn't. `flush` brings the hits up to date, and leaves open any episode that a later hit could still join. `finish` flushes, and closes those too.
- **Can a long window fire before the stream is that long?** Here it can't. With only a threshold of 5,000 in an hour, 6,000 events in the first ten seconds aren't reported until the hour is up, and never if the stream is finished sooner. The alternative is to count the time before tick 0 as empty, which would give hits that start before the stream does.

## Rules that always hold
1. After a flush, I have been told of exactly the windows that checking every length at every tick would find, each of them once.
2. A stretch of my stream is skipped only when its total proves that no window inside it can qualify.
3. Each hit belongs to exactly one episode. Hits that overlap, directly or through other hits, share an episode, and no others do.
4. An episode names the hit that beat its threshold by the greatest ratio.
5. How I batch my counts, and when I flush, makes no difference to the hits and episodes that I end up with.
6. Input that is refused changes nothing.

## Other rules
- If several thresholds or counts are bad, the failure names the first.
- Hits reach `on_hit` in no particular order, and the order depends on how the counts are batched.
