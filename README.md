# bursts
This Stet package finds bursts in a stream of event counts, over hundreds of window lengths at once. A surge might be fifty events in a second or five thousand in an hour, so you give a threshold for each length, and feed in a count for each tick. A tick can be any unit of time.

A window whose total reaches its threshold is a **hit**. Hits that overlap are gathered into an **episode**, which names its **peak**: the hit that beat its threshold by the greatest ratio.

## Getting started
Make a program, and add the package to it:

```sh
stet new watch tool empty
cd watch
stet add PATH/TO/THIS/FOLDER local/bursts
```

Put this in src/main.stet. It watches for 50 events in one tick, or 80 in four.

```stet
import local/bursts { Detector, Episode, Threshold }

fn show(episode: Episode) {
  peak = episode.peak
  Console.print("ticks {episode.start}..{episode.end}: {peak.total} in {peak.start}..{peak.end}")
}

fn main() {
  var detector = Detector([Threshold { length: 1, count: 50 }, Threshold { length: 4, count: 80 }])
  for count in [2, 60, 1, 0, 3, 1, 20, 25, 30, 25, 10, 0] {
    for episode in detector.push(count) { show(episode) }
  }

  for episode in detector.finish() { show(episode) }
}
```

Run it with `stet run src/main.stet`, and it prints its two episodes:

```text
ticks 1..2: 60 in 1..2
ticks 6..11: 100 in 6..10
```

For a larger example, demo/main.stet watches a day of traffic over 300 lengths. In this folder, run `stet build demo/main.stet -o tmp/demo` and then `tmp/demo`.

## The calls
| Call | What it does |
|-|-|
| `Detector(thresholds)` | Starts a stream. It fails with `BadThresholds` if there are none, a count is below 1, or a length is repeated or isn't from 1 to 2^47. Their order doesn't matter. |
| `push(count)`, `feed(counts)` | Takes one tick or many, and returns the episodes that are now final, in order. If a count is negative, it fails with `NegativeCount` and takes none of them. |
| `feed_quiet(ticks)` | Takes that many ticks with a count of 0, and does what `flush` does. A stretch of at least twice the longest length returns all the remaining episodes. It fails with `BadStretch` if the number is negative or the stream would have over 2^47 ticks, and then takes and flushes nothing. |
| `flush()` | Finds every hit so far, and returns the episodes that are now final. The stream can go on. |
| `change_thresholds(thresholds)` | Does what `flush` does, and replaces all the thresholds from the next tick on. It fails as `Detector(thresholds)` does, and then changes and flushes nothing. |
| `finish()` | Flushes, returns all the remaining episodes, and uses the detector up. |
| `open_episodes()` | Lists the episodes that haven't been returned yet, which may still grow or merge. It doesn't flush. |
| `ticks()` | Returns how many ticks have been taken. |

An `Episode` has `start`, `end`, `hit_count` and `peak`. A `Hit` has `start`, `end`, `total` (an i128, so that no counts can overflow it), `threshold`, `length()` and `ratio()`.

- Ticks are numbered from 0, and `end` is one past the last tick. A window never starts before tick 0.
- Hits overlap if they share a tick, so two that only touch don't.
- Of hits with the same ratio, the peak is the one that starts first, and then the shorter one.

The sections below say what each call costs. All their times are from one machine, a Xeon with AVX-512, so take them as a guide to proportions. Most come from the programs in bench/, which you can build with `stet build`.

### Pushing and feeding
Use `feed` if you have many counts at hand, since it's about two to four times as quick as pushing each. Both slow down as the traffic gets closer to the thresholds. Over 500 lengths, and hearing every hit, they took this many nanoseconds a tick:

| Stream | `feed` | `push` | Checking every window |
|-|-:|-:|-:|
| Rare events | 2 | 9 | 800 |
| Ten events a tick, close to the thresholds | 25 | 50 | 800 |
| The same, with lengths up to 10,000 | 20 | 60 | 800 |
| Every window is a hit | 320 | 1,300 | 1,500 |

A year of per-second counts, with about four surges a day and 166 million hits, took 0.2 s by `feed` and 0.65 s by `push`. That whole program peaked at 1.4 MB. Memory grows with the longest window, the number of lengths and the open episodes, but not with the stream.

**Very large totals are slow.** The detector keeps up to twice its longest window of ticks, and a few thousand more. While those hold 2^31 - 1 events or more, it gives the same exact answers without vectors, which can take ten to fifty times as long.

### Alerting at once
An episode is only final once no window can reach back to it. If you watch hour-long windows, that's an hour after it ends. To hear sooner, give `push`, `feed`, `feed_quiet`, `flush`, `change_thresholds` and `finish` a closure, which is called with each hit that the call finds:

```stet
episodes = detector.push(count, hit => Console.print("{hit.total} in {hit.length()} ticks"))
```

A closure that's simple enough to be vectorized costs little: hearing the year's hits added about 0.12 s. One that isn't, such as a sum with overflow checks, adds about 2 ns a hit.

Without a flush, a hit is found less than its own length after it ends, and less than 256 ticks after. To hear of it sooner, call `flush`. **Flushing often is slow,** since each flush checks the whole tree. With 500 lengths, one after each tick cost over 1,000 ns a tick.

### Open episodes
`open_episodes()` shows the bursts that are still going on, or that a later hit could join. Its time follows how many there are.

Each open episode takes about 70 bytes, and a long window can hold many open: with lengths of 1 and a million, a noisy spell can leave a million, in some 80 MB. That memory comes back as they're returned or merge. Once a call leaves under a quarter as many as there were, it gives back the spare room, unless that's only a few KB.

### Changing the thresholds
Give a running detector a whole new set whenever you like. With `show` from above:

```stet
day = [Threshold { length: 1, count: 50 }, Threshold { length: 4, count: 80 }]
night = [Threshold { length: 1, count: 15 }, Threshold { length: 4, count: 24 }]

var detector = Detector(day)
for episode in detector.feed([10, 12, 9, 11]) { show(episode) }
for episode in detector.change_thresholds(night) { show(episode) }
for episode in detector.feed([2, 1, 2, 2, 8, 9, 8, 1]) { show(episode) }
for episode in detector.finish() { show(episode) }
```
```text
ticks 7..12: 27 in 7..11
```

The night's surge is far below the day's thresholds. Ticks 1..5 hold 34 events, but they began in the day, so they're held to 80 and raise no alarm.

- A window is held to the highest threshold that its length had at any of its ticks, and that's its hit's `threshold`. So a raised one applies at once, and a lowered one once the whole window lies after the change.
- A set may add and drop lengths. A window can only be a hit if its length was watched at each of its ticks.
- A change neither ends nor splits an episode. An episode is returned no later than 256 ticks, plus the longest length watched at its last tick, after its end.
- A set that's replaced before any tick arrives has no effect. So the call that drops a length doesn't return the episodes that the length held back, since you could still put it back. They come within 256 ticks, or with the first flush after a tick.

A change flushes and rebuilds the detector's tree, which took about 50 µs for 500 lengths. Changing them all every 900 ticks brought a month of traffic to 130 ns a tick by `feed` and 150 by `push`, against 1,500 for checking every window. After a long length is dropped, it can take twice that length for the ticks that are kept to come down to about four times the new longest, and 20,000 more.

### Quiet stretches
When a source sleeps for long, give the whole gap in one call. That also lets tick numbers be clock times:

```stet
var detector = Detector([Threshold { length: 2, count: 10 }])
for episode in detector.feed_quiet(1_800_000_000_000) { show(episode) }
for episode in detector.feed([6, 6]) { show(episode) }
for episode in detector.feed_quiet(86_400_000) { show(episode) }
```
```text
ticks 1800000000000..1800000000002: 12 in 1800000000000..1800000000002
```

Quiet ticks are ordinary ones, so a window can reach into a stretch from either side, even into one that opens the stream. **After a short stretch, an episode stays open if a later hit could still overlap it**, since an episode that has been returned is final. A stretch of twice the longest length in force always leaves none open. To see the open ones, call `open_episodes()`.

**Each stretch pays for a flush, so short gaps are quicker fed as zeros.** On a day of milliseconds over 300 lengths, gaps of 10 ticks took about 2.8 s as stretches, against 0.8 s pushed as zeros. From a few hundred ticks on, a stretch and a batch of zeros cost about the same, and a stretch wins once it's well over the longest length.

However long a stretch is, it costs at most about as much as feeding the longest length in force. A trillion ticks with no hits took 12 µs, over 500 lengths of up to 3,920 ticks. But a very long window makes a long stretch costly too: with one length of 86,400,000 ticks, it took 150 ms and 380 MB.

## How it works
A shifted aggregation tree has overlapping totals at doubling sizes, placed so that every window lies inside one of them. No count is negative, so a total that's below a threshold rules out every window of that length inside it. Only the other regions get a closer look, which rules out whole bands of lengths in the same way, sixteen windows at a time. The totals come from running sums.

A change builds a new tree over the same running sums. No window is held to less than the threshold in force, so regions are ruled out by that, and only the closest look asks what a length had before. For that, each length remembers the times that its threshold fell, and forgets them some time after no window can span them.

A quiet stretch is fed as zeros for the longest length in force and 400 ticks more. No later window in it holds an event, so the running sums then start afresh at its end.

To read the code, start with bursts.stet, which has the public calls. core/tree.stet decides when to look for hits, core/search.stet describes the three layers that look, and core/episodes.stet gathers what they find.

## What's proved
These hold for any counts and any sets of thresholds, however they're pushed, fed, flushed and changed. A quiet stretch counts as that many zeros. The proofs cover the vector code and the path for large totals. The claims are in bursts.stet and proved.stet, but for the last, which is in core/history.stet.

**Hits**
- Only true hits are reported: the window's length was watched at each of its ticks, and its total reaches the highest threshold that the length had at any of them. Each comes with that threshold and its true total, and none comes twice.
- After `flush`, `feed_quiet` or `change_thresholds`, every such window so far has been reported. So no skipped region hid one.
- Without a flush, a hit is reported less than its own length after it ends, and less than 256 ticks after.

**Episodes**
- Each hit that has been reported lies in exactly one episode, either returned or still open. The episodes are in order and never overlap. Each is one unbroken chain of overlapping hits, and its `hit_count` is right.
- An episode's peak is one of its hits, and none of them has a greater ratio, or wins a tie with it.
- No later hit can overlap an episode that has been returned, whatever changes come next. An episode is returned no later than 256 ticks, plus the longest length watched at its last tick, after its end.
- After `feed_quiet`, an episode is only open if a window over its last tick could still be a hit. None is open if the stretch was at least twice the longest length in force.

**A whole stream**
- After `finish`, the episodes that have been returned are made of all the stream's hits, and nothing else. It's only tested that `finish` tells your closure of the last hits.
- The same counts give the same episodes however you batch and flush them, if each length has the same threshold at each tick. So changing to the set that's already in force alters no episode.
- Input is refused in just the cases that the table of calls gives, and a refused call changes nothing. `ticks()` is the number of counts taken.
- Large counts only keep the detector on its slow path while the ticks that are kept hold 2^31 - 1 events or more. How many ticks are kept is only tested.

### Where the proofs stop
- **Your closure.** A proof can't see what a closure does, so "reported" means sent through `Reports.send`, in core/reports.stet. Only that can add a hit to the record that the claims call `hits()`, and it's proved to give a closure just what it records. It's only tested that `push`, `feed`, `feed_quiet`, `flush`, `change_thresholds` and `finish` pass your closure down to it, and that nothing else calls the closure.
- **Panics.** The proofs are about calls that return. Indexes and arithmetic that the compiler hasn't proved safe are checked at run time, and it's only tested that no call panics or runs forever.

Some of the proofs depend on which closure is passed, so `stet prove` and `stet release` make those again for each closure in your program. On four cores, a first release took two to five minutes for a small program, and longer for one with six different closures.

## What's only tested
- Tests check which failure a refusal gives and what it says, and what `length()` and `ratio()` return.
- They check that old ticks, old changes, dropped lengths and returned episodes stop taking up memory.
- They check that a quiet stretch's time and memory stop growing with its size, and that the cost of `open_episodes()` follows how many are open.
- They check exactly which call returns each episode. tests/calls.tests compares each call with a plain version that checks every length at every tick. Its streams have totals on either side of 2^31, windows of up to two hours, batches of many thousand ticks, quiet stretches, and changes that raise, lower, add and drop lengths.
- slow/release.sh checks that a program that imports the package can be proved and released. It tries each call by itself, with and without a closure, and all of them together. It can take an hour, so `stet test` doesn't run it.

test/benchmarks.sh checks the benchmarks' answers in optimized builds, and by bench/noise.stet that no call is much slower after a noisy day. How much work the tree saves is only measured.
