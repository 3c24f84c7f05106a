# Notes

## Open questions about the spec
None.

## Rules that always hold
1. After a flush, I have been told of exactly the windows that reach the highest threshold in force for their length during their ticks, with that length watched throughout, each of them once. A quiet stretch counts as that many zeros and a flush.
2. A region of my stream is skipped only when its total proves that no window inside it can qualify.
3. Each hit belongs to exactly one episode. Hits that overlap, directly or through other hits, share an episode, whichever sets judged them, and no others do.
4. An episode stays open while a later hit could overlap it, even after a quiet stretch, and however I change the thresholds. So no later hit overlaps one that has been returned.
5. An episode names the hit that beat the threshold it was held to by the greatest ratio.
6. The same counts, with the same thresholds at each tick, give the same hits and episodes, however I batch, flush and repeat the set in force.
7. Input that is refused changes nothing, and doesn't flush.
8. A program that imports the package can be released, whichever calls it uses.
9. Episodes that have been returned don't go on costing me time or memory.

## Other rules
- `push` and `feed` may take a stream past 2^47 ticks. Every quiet stretch is then refused, even one of 0 ticks.
- If several thresholds or counts are bad, the failure names the first. Of one threshold's faults, a bad length comes first, then a bad count, and then a repeated length.
- Hits reach `on_hit` in no particular order, and the order depends on how the counts are batched.
