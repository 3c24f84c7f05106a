# Notes

## Open questions about the spec
None.

## Rules that always hold
1. After a flush, I have been told of exactly the windows that reach the highest threshold in force for their length during their ticks, with that length watched throughout, each of them once.
2. A stretch of my stream is skipped only when its total proves that no window inside it can qualify.
3. Each hit belongs to exactly one episode. Hits that overlap, directly or through other hits, share an episode, whichever sets judged them, and no others do.
4. No later hit overlaps an episode that has been returned, however I change the thresholds.
5. An episode names the hit that beat the threshold it was held to by the greatest ratio.
6. The same counts, with the same changes at the same ticks, give the same hits and episodes however I batch and flush. Changing to the set that's already in force alters none of them.
7. Input that is refused changes nothing, and doesn't flush.
8. After a quiet stretch, I have been told of the same hits as if I had fed that many zeros and flushed.
9. A program that imports the package can be released, whichever calls it uses.
10. Episodes that have been returned don't go on costing me time or memory.
11. After a short quiet stretch, an episode stays open while a later hit could overlap it.

## Other rules
- A total that equals its threshold is a hit.
- A flush doesn't end the stream.
- A quiet stretch of 0 ticks is a flush. Once `push` or `feed` has taken the stream past 2^47 ticks, even that one is refused.
- No window starts before tick 0, but one may reach back into an opening quiet stretch.
- Memory doesn't grow with changes that no window can span any more.
- If several thresholds or counts are bad, the failure names the first.
- Hits reach `on_hit` in no particular order, and the order depends on how the counts are batched.
