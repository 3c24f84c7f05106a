#!/bin/sh
# Runs each benchmark as an optimized build and checks its answers, since the other tests don't use
# the processor's vector instructions.
set -eu
built=$(mktemp -d)
trap 'rm -rf "$built"' EXIT

# These panic if the detector's hits aren't those of checking everything.
stet build bench/main.stet -o "$built/main"
"$built/main"
stet build bench/daily.stet -o "$built/daily"
"$built/daily"

# This panics if quiet stretches don't give the hits of feeding zeros.
stet build bench/sleep.stet -o "$built/sleep"
"$built/sleep"

# This panics if any call is slowed by episodes that have been returned.
stet build bench/noise.stet -o "$built/noise"
"$built/noise"

# A year is too long to check every window of, so its answers are written out. The package gave the
# same ones before it was tuned.
stet build bench/year.stet -o "$built/year"
"$built/year" | grep episodes > "$built/answers"
diff - "$built/answers" <<END
  1034 episodes of 166020550 hits, 0 heard, checksum 13083202620370042260
  1034 episodes of 166020550 hits, 166020550 heard, checksum 681317562886000898
  1034 episodes of 166020550 hits, 0 heard, checksum 13083202620370042260
  1034 episodes of 166020550 hits, 166020550 heard, checksum 681317562886000898
END
