# Reviews

## 2027-01-08, at a24956e
One bug, and no wrong hit, wrong episode or panic.

### Bug: a program that calls `feed_quiet` can't be released
**Input.** Make a project with `stet new app tool`, delete its sample rules, tests and script, and run `stet add PATH/TO/THIS/FOLDER local/bursts`. Put this in src/main.stet, and run `stet release`:

```stet
import local/bursts { Detector, Threshold }

fn main() {
  var detector = Detector([Threshold { length: 2, count: 10 }])
  episodes = detector.feed_quiet(5)
  Console.print("{episodes.size}")
}
```

**Right answer.** It's released. SPEC.md asks for "a package that other programs import", and README.md says that `stet prove` and `stet release` make the package's proofs again in your program. This program has no claims of its own.

**What happened.** It failed after 75 seconds, and built nothing:

```text
deps/local.bursts/core/bands.stet:32: not proved: the step on schedule.stet:289 isn't proved. The search reached its limit at schedule.stet:289.
...
release: FAILED: the claim at deps/local.bursts/core/bands.stet:32 isn't proved.
```

`stet prove`, with or without `--thorough`, then fails too. All four programs that I tried to release with `feed_quiet` failed this way, with or without a closure, and one was the README's clock-time example. The two without it, one of them the day and night example, were released. `stet build` and `stet run` work, and give the right answers. The package's own gate passed for this commit, so it doesn't catch this.

### For the owner to decide
`{3: 10}` is a threshold of 10 for length 3. README.md or NOTES.md already names each of these.

1. **A quiet stretch can return no report.** The ticket says that the call "leaves none open". With `{1: 50, 86400000: 1000000}`, give 1,800,000,000,000 quiet ticks, push 60, and give 82,800,000 more, which is 23 hours of milliseconds. Nothing is returned until another hour has passed. With `{1: 50, 3600: 5000}` and a push of 5,000, it takes 7,199 quiet ticks. Nothing is lost, and `on_hit` and `open_episodes()` show the burst, but a caller who relies on the ticket's words hears late. This is the open question in NOTES.md.
2. **A long window keeps stretches costly,** as the ticket allows. With an hour of milliseconds as the longest length, 1,000 two-hour stretches took 17 seconds. With a week, the opening jump to a clock time took 1.2 seconds and 2.6 GB, before any event. That's about 4 bytes a tick, so 30 days would need some 11 GB.
3. **Clock times change what's found at a stream's start.** With `{3600: 5000}`, push 9,000, give 100 quiet ticks and finish: there's no hit, since no window starts before tick 0. After an opening jump to a clock time, the same calls give 101 hits, and their episode starts 3,599 ticks before the first count.

### What I tried
- The ticket's five cases and the README's three full examples, from an importing program. All give the answers that are written.
- 11,425 random streams, with 79 million hits, through an optimized build, against a model that I wrote in Python. They mixed every call, refused input, changes, lengths at the levels' edges, totals around 2^31 and beyond 2^63, and stretches up to and past the limit. The hits, how soon they came, the episodes and the refusals all agreed.
- Times as one argument grew: 5 million open episodes joined by one hit, 500 million tied hits, a million falling thresholds, long lengths added late, totals that keep crossing 2^31, and crowded batches. Each took about a second or less. 100,000 lengths that all just miss took 11 seconds for 200,000 ticks.
- Stretches next to adding and dropping a length of 2^47, and pushing on past 2^47 ticks. These were right. A closure that fails partway through a call doesn't compile.
