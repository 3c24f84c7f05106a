# Reviews

## 2027-01-08, at a24956e
One bug, and no wrong hit, wrong episode or panic.

### Bug: a program that calls `feed_quiet` can't be released
**Input.** Make a project with `stet new app tool`, delete its sample rules, tests and script, and run `stet add PATH/TO/THIS/FOLDER local/bursts`. Put this in src/main.stet, and run `stet release`:

```stet
import local/bursts { Detector, Threshold }

fn main() {
  var detector = Detector([Threshold { length: 2, count: 10 }])
  episodes = detector.feed_quiet(5)
  Console.print("{episodes.size}")
}
```

**Right answer.** It's released. SPEC.md asks for "a package that other programs import", and README.md says that `stet prove` and `stet release` make the package's proofs again in your program. This program has no claims of its own.

**What happened.** It failed after 75 seconds, and built nothing:

```text
deps/local.bursts/core/bands.stet:32: not proved: the step on schedule.stet:289 isn't proved. The search reached its limit at schedule.stet:289.
...
release: FAILED: the claim at deps/local.bursts/core/bands.stet:32 isn't proved.
```

`stet prove`, with or without `--thorough`, then fails too. All four programs that I tried to release with `feed_quiet` failed this way, with or without a closure, and one was the README's clock-time example. The two without it, one of them the day and night example, were released. `stet build` and `stet run` work, and give the right answers. The package's own gate passed for this commit, so it doesn't catch this.

### For the owner to decide
`{3: 10}` is a threshold of 10 for length 3. README.md or NOTES.md already names each of these.

1. **A quiet stretch can return no report.** The ticket says that the call "leaves none open". With `{1: 50, 86400000: 1000000}`, give 1,800,000,000,000 quiet ticks, push 60, and give 82,800,000 more, which is 23 hours of milliseconds. Nothing is returned until another hour has passed. With `{1: 50, 3600: 5000}` and a push of 5,000, it takes 7,199 quiet ticks. Nothing is lost, and `on_hit` and `open_episodes()` show the burst, but a caller who relies on the ticket's words hears late. This is the open question in NOTES.md.
2. **A long window keeps stretches costly,** as the ticket allows. With an hour of milliseconds as the longest length, 1,000 two-hour stretches took 17 seconds. With a week, the opening jump to a clock time took 1.2 seconds and 2.6 GB, before any event. That's about 4 bytes a tick, so 30 days would need some 11 GB.
3. **Clock times change what's found at a stream's start.** With `{3600: 5000}`, push 9,000, give 100 quiet ticks and finish: there's no hit, since no window starts before tick 0. After an opening jump to a clock time, the same calls give 101 hits, and their episode starts 3,599 ticks before the first count.

### What I tried
- The ticket's five cases and the README's three full examples, from an importing program. All give the answers that are written.
- 11,425 random streams, with 79 million hits, through an optimized build, against a model that I wrote in Python. They mixed every call, refused input, changes, lengths at the levels' edges, totals around 2^31 and beyond 2^63, and stretches up to and past the limit. The hits, how soon they came, the episodes and the refusals all agreed.
- Times as one argument grew: 5 million open episodes joined by one hit, 500 million tied hits, a million falling thresholds, long lengths added late, totals that keep crossing 2^31, and crowded batches. Each took about a second or less. 100,000 lengths that all just miss took 11 seconds for 200,000 ticks.
- Stretches next to adding and dropping a length of 2^47, and pushing on past 2^47 ticks. These were right. A closure that fails partway through a call doesn't compile.

## 2027-01-08, second review, at 9ae3fc7
One new bug, of speed, and no wrong hit, wrong episode or panic. The code hasn't changed since the review above, so its bug and its three questions are still open.

### Bug: after one noisy spell, `open_episodes()` is slow for the rest of the stream
**Input.** Set up a program as above, put this in src/main.stet, run `stet build`, and then `tmp/main 5000`:

```stet
import local/bursts { Detector, Threshold }

const day = 86_400

fn main() {
  [arg] = Env.args() else panic("give the number of spikes")
  spikes = arg.to_int() else panic("not a number")
  var detector =
    Detector([Threshold { length: 1, count: 50 }, Threshold { length: day, count: 100_000_000 }])

  // One noisy day, and two quiet ones.
  for tick in 0..3 * day { _ = detector.push(if tick < spikes { 60 } else { 0 }) }
  Console.print("open after the noise: {detector.open_episodes().size}")

  // A month with one spike a day, looking at the open episodes after each tick.
  var most = 0
  for tick in 0..30 * day {
    _ = detector.push(if tick % day == 0 { 60 } else { 0 })
    most = max(most, detector.open_episodes().size)
  }
  Console.print("most open in the month: {most}")
}
```

**Right answer.** The month takes about a tenth of a second, however noisy the first day was. All of that day's episodes have been returned before the month begins, and no call in it has more than two to list. README.md sends users to `open_episodes()` to see a burst that hasn't been returned, and gives no warning of its cost. A source that's over its one-second threshold for a few hours is an ordinary incident.

**What happened.** It printed the right 0 and 2, but the same month took longer the more episodes had once been open together:

| Spikes on the first day | Time |
|-:|-:|
| 0 | 0.09 s |
| 1,000 | 8.6 s |
| 5,000 | 53 s |
| 20,000 | stopped after 400 s |

Without the month's calls of `open_episodes()`, 20,000 spikes take 0.02 s. Dropping the long length doesn't help: after a million episodes had been open, and their length dropped, 100,000 calls were stopped after 60 s.

### For the owner to decide
1. **Episodes that have been returned go on taking up memory.** README.md says that dropped lengths stop taking up memory. With `{1: 50, 1000000: 2^40}`, push 60 a million times, change to `{1: 50}`, push 100 million zeros, and give a billion quiet ticks. No episode is open, but the program still holds 82 MB. With pushes of 1 in place of 60, it holds under 1 MB. It stays at about its peak, so this matters most to a long-running program with many detectors.

### What I tried
- Other builds: 2,400 random streams with 172 million hits, against a model that I wrote in C. They had lengths up to 70,000, batches of up to 150,000 ticks, counts up to 2^63 - 1, changes and stretches. Development, AVX-512, AVX2, JavaScript and Wasm builds all gave the model's episodes, and its count and checksum of hits. An aarch64 build compiles, but I couldn't run it. Node's own WASI crashed on many of these inputs, and none did once I supplied its reads and writes myself.
- Other importers: a closure that sleeps and saves a file, a Map of detectors, and a program that says `must only panic explicitly`. None calls `feed_quiet`, and all three were released. A closure that feeds a second detector gives the right answer. The package's own `stet release` passes, and the demo finds its spike and its swell.
- The guards that `stet review --guards` lists, read against their callers. I found no input that fails one. I also checked each refusal's message, and `ratio()` on a total beyond 2^63.
- Memory as the stream grows: 100 million ticks, 50 million episodes, large totals, and a million changes. Each stayed under 2 MB. 10,000 detectors of 300 lengths took 90 KB each.
- Times: episodes closing one by one behind a long window, lengths that are multiples of 2^20 or 2^32, lengths added one at a time, changes with no tick between, one huge count among small ones, and a million short stretches. None took more than a few seconds. The worst was one hit that joins 5 million episodes while about 255 later ones are open: 7 s, against 1 s with none.
