# bursts
A Stet package that watches event counts over hundreds of window lengths at once. A surge might be fifty events in a second or five thousand in an hour, so you give a threshold for each length, and feed in a count for each tick.

A window whose total reaches its threshold is a **hit**. Hits that overlap are gathered into an **episode**, which names its **peak**: the hit that beat its threshold by the greatest ratio.

## Using it
Add it to your program with `stet add PATH/TO/THIS/FOLDER local/bursts`.

```stet
import local/bursts { Detector, Episode, Threshold }

fn show(episode: Episode) {
  peak = episode.peak
  Console.print("ticks {episode.start}..{episode.end}: {peak.total} in {peak.start}..{peak.end}")
}

fn main() {
  var detector = Detector([Threshold { length: 1, count: 50 }, Threshold { length: 4, count: 80 }])
  for count in [2, 60, 1, 0, 3, 1, 20, 25, 30, 25, 10, 0] {
    for episode in detector.push(count) { show(episode) }
  }

  for episode in detector.finish() { show(episode) }
}
```
```text
ticks 1..2: 60 in 1..2
ticks 6..11: 100 in 6..10
```

demo/main.stet watches a day of traffic over 300 lengths. Build it with `stet build demo/main.stet -o tmp/demo`.

| Call | What it does |
|-|-|
| `Detector(thresholds)` | Starts a stream. It fails with `BadThresholds` if there are none, a count is below 1, or a length is repeated or isn't from 1 to 2^47. Their order doesn't matter. |
| `push(count)`, `feed(counts)` | Takes one tick or many, and returns the episodes that are now final, in order. If a count is negative, it fails with `NegativeCount` and takes none of them. |
| `feed_quiet(ticks)` | Takes that many ticks with a count of 0, and does what `flush` does. A stretch of at least twice the longest length returns all the remaining episodes. It fails with `BadStretch` if the number is negative or the stream would have over 2^47 ticks, and then takes and flushes nothing. |
| `flush()` | Finds every hit so far, and returns the episodes that are now final. The stream can go on. |
| `change_thresholds(thresholds)` | Does what `flush` does, and replaces all the thresholds from the next tick on. It fails as `Detector(thresholds)` does, and then changes and flushes nothing. |
| `finish()` | Flushes, returns all the remaining episodes, and uses the detector up. |
| `open_episodes()` | The episodes that haven't been returned yet, which may still grow or merge. Its time follows how many there are. |
| `ticks()` | How many ticks have been taken. |

An `Episode` has `start`, `end`, `hit_count` and `peak`. A `Hit` has `start`, `end`, `total` (an i128, so that no counts can overflow it), `threshold`, `length()` and `ratio()`.

- Ticks are numbered from 0, and `end` is one past the last tick. A window never starts before tick 0.
- Hits overlap if they share a tick, so two that only touch don't.
- Of hits with the same ratio, the peak is the one that starts first, and then the shorter one.

### Alerting at once
An episode is only final once no window can reach back to it. If you watch hour-long windows, that's an hour after it ends. To hear sooner, give `push`, `feed`, `feed_quiet`, `flush`, `change_thresholds` and `finish` a closure, which is called with each hit that the call finds:

```stet
episodes = detector.push(count, hit => Console.print("{hit.total} in {hit.length()} ticks"))
```

Without a flush, a hit is found less than its own length after it ends, and less than 256 ticks after.

### Changing the thresholds
Give a running detector a whole new set whenever you like. With `show` from above:

```stet
day = [Threshold { length: 1, count: 50 }, Threshold { length: 4, count: 80 }]
night = [Threshold { length: 1, count: 15 }, Threshold { length: 4, count: 24 }]

var detector = Detector(day)
for episode in detector.feed([10, 12, 9, 11]) { show(episode) }
for episode in detector.change_thresholds(night) { show(episode) }
for episode in detector.feed([2, 1, 2, 2, 8, 9, 8, 1]) { show(episode) }
for episode in detector.finish() { show(episode) }
```
```text
ticks 7..12: 27 in 7..11
```

The night's surge is far below the day's thresholds. Ticks 1..5 hold 34 events, but they began in the day, so they're held to 80 and raise no alarm.

- A window is held to the highest threshold that its length had at any of its ticks, and that's its hit's `threshold`. So a raised one applies at once, and a lowered one once the whole window lies after the change.
- A set may add and drop lengths. A window can only be a hit if its length was watched at each of its ticks.
- A change neither ends nor splits an episode. An episode is returned no later than 256 ticks, plus the longest length watched at its last tick, after its end.
- A set that's replaced before any tick arrives has no effect. So the call that drops a length doesn't return the episodes that the length held back, since you could still put it back. They come within 256 ticks, or with the first flush after a tick.

### Quiet stretches
When a source sleeps, give the whole gap in one call. That also lets tick numbers be clock times:

```stet
var detector = Detector([Threshold { length: 2, count: 10 }])
for episode in detector.feed_quiet(1_800_000_000_000) { show(episode) }
for episode in detector.feed([6, 6]) { show(episode) }
for episode in detector.feed_quiet(86_400_000) { show(episode) }
```
```text
ticks 1800000000000..1800000000002: 12 in 1800000000000..1800000000002
```

Quiet ticks are ordinary ones, so a window can reach into a stretch from either side. **After a short stretch, an episode stays open if a later hit could still overlap it**, since an episode that has been returned is final. A stretch of twice the longest length in force always leaves none open. To see the open ones, call `open_episodes()`.

## How it works
A shifted aggregation tree has overlapping totals at doubling sizes, placed so that every window lies inside one of them. No count is negative, so a total that's below a threshold rules out every window of that length inside it. Only the other regions get a closer look, which rules out whole bands of lengths in the same way, sixteen windows at a time. The totals come from running sums, and memory grows with the longest window, the number of lengths and the open episodes, but not with the stream.

Each open episode takes about 70 bytes, and a long window can hold many open: with lengths of 1 and a million, a noisy spell can leave a million, in some 80 MB. That memory comes back as they're returned or merge. Once a call leaves under a quarter as many as there were, it gives back the spare room, unless that's only a few KB.

A change builds a new tree over the same running sums. No window is held to less than the threshold in force, so regions are ruled out by that, and only the closest look asks what a length had before. For that, each length remembers the times that its threshold fell, and forgets them some time after no window can span them.

A quiet stretch is fed as zeros for the longest length in force and 400 ticks more. No later window in it holds an event, so the running sums then start afresh at its end.

## Speed
bench/year.stet runs a year of per-second counts over 500 lengths, with about four surges a day and 166 million hits. On one machine with AVX-512, the whole program peaked at 1.3 MB, and the detector's calls took:

| Call | Without a closure | Hearing every hit |
|-|-:|-:|
| `feed`, an hour at a time | 62 ms | 91 ms |
| `push` | 230 ms | 260 ms |

That closure is simple enough to be vectorized. One that isn't, such as a sum with overflow checks, adds about 0.8 ns a hit.

bench/main.stet runs a million ticks over 500 lengths, and hears every hit. It took this many nanoseconds a tick:

| Stream | `feed` | `push` | Checking everything |
|-|-:|-:|-:|
| Rare events, far from the thresholds | 0.6 | 3.2 | 310 |
| Rare events, close to the thresholds | 0.8 | 3.3 | 310 |
| Ten events a tick, close to the thresholds | 10 | 19 | 310 |
| Ten events a tick, with lengths up to 10,000 | 8 | 23 | 300 |
| Every window is a hit | 300 | 670 | 500 |

bench/daily.stet runs a month of the year's traffic over 500 lengths up to 65 minutes, and changes every threshold each 900 ticks to follow the day. Hearing every hit, and counting the changes, it took **60 ns a tick with `feed` and 70 with `push`, against 730 for checking everything**. About half of that is the changes, at some 30 µs each. That was on a slower machine, where checking everything with fixed thresholds takes about 360.

bench/sleep.stet gives a trillion quiet ticks after each burst, over the year's 500 lengths. On that slower machine, the call took 10 µs when there were no hits, against 14 for feeding 8,000 zeros and flushing. Its time and memory grow with the longest length in force, up to the stretch's own size: with one length of 86,400,000 ticks, it took 130 ms and 370 MB.

Vectors are used while the ticks that are kept hold fewer than 2^31 - 1 events. Those are up to twice the longest window, and a few thousand more. After a long length is dropped, it can take twice that length to get down to about four times the new longest, and 20,000 more. Larger counts get the same exact answers, but slowly: 50 to 90 ns a tick on the year's stream, 300 to 500 on steady traffic that's close to the thresholds, and 4,000 if every window only just misses.

A flush checks every level, so one after each tick can cost several thousand nanoseconds a tick over 500 lengths.

## What's proved
These hold for any counts and any sets of thresholds, however they're pushed, fed, flushed and changed. A quiet stretch counts as that many zeros. The proofs cover the vector code and the path for large totals. The claims are in bursts.stet and proved.stet, but for the last, which is in core/history.stet.

**Hits**
- Only true hits are reported: the window's length was watched at each of its ticks, and its total reaches the highest threshold that the length had at any of them. Each comes with that threshold and its true total, and none comes twice.
- After `flush`, `feed_quiet` or `change_thresholds`, every such window so far has been reported. So no skipped region hid one.
- Without a flush, a hit is reported less than its own length after it ends, and less than 256 ticks after.

**Episodes**
- Each hit that has been reported lies in exactly one episode, either returned or still open. The episodes are in order and never overlap. Each is one unbroken chain of overlapping hits, and its `hit_count` is right.
- An episode's peak is one of its hits, and none of them has a greater ratio, or wins a tie with it.
- No later hit can overlap an episode that has been returned, whatever changes come next. An episode is returned no later than 256 ticks, plus the longest length watched at its last tick, after its end.
- After `feed_quiet`, an episode is only open if a window over its last tick could still be a hit. None is open if the stretch was at least twice the longest length in force.

**A whole stream**
- After `finish`, the episodes that have been returned are made of all the stream's hits, and nothing else. It's only tested that `finish` tells your closure of the last hits.
- The same counts give the same episodes however you batch and flush them, if each length has the same threshold at each tick. So changing to the set that's already in force alters no episode.
- Input is refused in just the cases that the table of calls gives, and a refused call changes nothing. `ticks()` is the number of counts taken.
- Large counts only keep the detector on its slow path while the ticks that are kept hold 2^31 - 1 events or more. How many ticks are kept is only tested.

### Where the proofs stop
- **Your closure.** A proof can't see what a closure does, so "reported" means sent through `Reports.send`, in core/reports.stet. Only that can add a hit to the record that the claims call `hits()`, and it's proved to give a closure just what it records. It's only tested that `push`, `feed`, `feed_quiet`, `flush`, `change_thresholds` and `finish` pass your closure down to it, and that nothing else calls the closure.
- **Panics.** The proofs are about calls that return. Indexes and arithmetic that the compiler hasn't proved safe are checked at run time, and it's only tested that no call panics or runs forever.

Some of the proofs depend on which closure is passed, so `stet prove` and `stet release` make those again for each closure in your program. On four cores, a first release took about a minute and a half for a small program, and 4 minutes for one with six different closures.

## What's only tested
- Which failure a refusal gives and what it says, what `length()` and `ratio()` return, and that old ticks, old changes, dropped lengths and returned episodes stop taking up memory.
- That a quiet stretch's time and memory stop growing with its size, and that the cost of `open_episodes()` follows how many are open.
- Exactly which call returns each episode. tests/calls.tests compares each call with a plain version that checks every length at every tick. Its streams have totals on either side of 2^31, windows of up to two hours, batches of many thousand ticks, quiet stretches, and changes that raise, lower, add and drop lengths.
- That a program that imports the package can be proved and released. slow/release.sh tries each call by itself, with and without a closure, and all of them together. It takes about half an hour, so `stet test` doesn't run it.

test/benchmarks.sh checks the benchmarks' answers in optimized builds, and by bench/noise.stet that no call is much slower after a noisy day. How much work the tree saves is only measured.
