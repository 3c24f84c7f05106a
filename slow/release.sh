#!/bin/sh
# Proves and releases programs that have added this package, and checks what they print. A program
# makes the package's proofs again, and one that only just passes here can fail there.
#
# Each takes a minute or more. Give some names to try just those programs.
set -eu
package=$(cd "$(dirname "$0")/.." && pwd)
work=$(mktemp -d)
trap 'rm -rf "$work"' EXIT
wanted=$*
tried=0
failed=0

# Usage: release NAME BODY_OF_MAIN OUTPUT [OTHER_FUNCTIONS]
release() {
  case " ${wanted:-$1} " in *" $1 "*) ;; *) return ;; esac

  # Like a new user, each program starts with no proof that was found for another.
  export STET_CACHE="$work/$1.cache"
  mkdir "$work/$1" && cd "$work/$1"
  stet new . tool empty > /dev/null 2>&1
  cat > src/main.stet <<END
import local/bursts { Detector, Threshold }

fn main() {
  var detector = Detector([Threshold { length: 2, count: 10 }])
  $2
}
${4:-}
END

  tried=$((tried + 1))
  if {
    stet add "$package" local/bursts && stet prove && stet release && out/main > ../printed &&
      echo "$3" | diff - ../printed
  } > ../log 2>&1; then
    echo "$1: released"
  else
    cat ../log
    echo "$1: FAILED"
    failed=$((failed + 1))
  fi
}

release smallest 'Console.print("{detector.feed_quiet(5).size}")' 0

# README.md's example under "Quiet stretches".
release clock_times '
  for episode in detector.feed_quiet(1_800_000_000_000) { show(episode) }
  for episode in detector.feed([6, 6]) { show(episode) }
  for episode in detector.feed_quiet(86_400_000) { show(episode) }' \
  'ticks 1800000000000..1800000000002: 12 in 1800000000000..1800000000002' '
fn show(episode: bursts.Episode) {
  peak = episode.peak
  Console.print("ticks {episode.start}..{episode.end}: {peak.total} in {peak.start}..{peak.end}")
}'

release every_call '
  _ = detector.push(6, hit => Console.print(show(hit)))
  lower = [Threshold { length: 2, count: 8 }]
  _ = detector.change_thresholds(lower, hit => Console.print(show(hit)))
  _ = detector.feed([6, 4], hit => Console.print(show(hit)))
  for episode in detector.feed_quiet(100, hit => Console.print(show(hit))) {
    Console.print("{episode.start}..{episode.end} x{episode.hit_count} ({show(episode.peak)})")
  }

  _ = detector.flush(hit => Console.print(show(hit)))
  Console.print("{detector.open_episodes().size} open after {detector.ticks()} ticks")
  _ = detector.finish(hit => Console.print(show(hit)))' \
  '0..2 12/10
1..3 10/8
0..3 x2 (1..3 10/8)
0 open after 103 ticks' '
fn show(hit: bursts.Hit) -> Text { "{hit.start}..{hit.end} {hit.total}/{hit.threshold}" }'

# How a proof goes depends on what else a program uses, so each call is also tried by itself. They're
# read from the source, so that a new one can't be left out.
for call in $(sed -n -E 's/^pub (inline )?fn Detector\.([a-z_]+).*/\2/p' "$package/bursts.stet"); do
  case $call in
    new) continue ;;
    ticks) release ticks 'Console.print("{detector.ticks()}")' 0; continue ;;
    open_episodes) release "$call" 'Console.print("{detector.open_episodes().size}")' 0; continue ;;
    push) arguments='6' ;;
    feed) arguments='[6, 3]' ;;
    feed_quiet) arguments='1000' ;;
    change_thresholds) arguments='[Threshold { length: 3, count: 8 }]' ;;
    flush | finish) arguments='' ;;
    *) echo "no program calls $call"; exit 1 ;;
  esac

  closure='hit => Console.print("{hit.length()} {hit.ratio()}")'
  print_size='
  Console.print("{episodes.size}")'
  release "$call" "episodes = detector.$call($arguments)$print_size" 0
  release "${call}_closure" "episodes = detector.$call(${arguments:+$arguments, }$closure)$print_size" 0
done

echo "$failed of $tried programs failed"
[ "$tried" -gt 0 ] && [ "$failed" -eq 0 ]
