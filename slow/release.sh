#!/bin/sh
# Proves and releases programs that have added this package, and checks what they print. A program
# makes the package's proofs again, and one that only just passes here can fail there.
#
# Each takes a minute or more. Give some names to try just those programs.
set -eu
package=$(cd "$(dirname "$0")/.." && pwd)
work=$(mktemp -d)
trap 'rm -rf "$work"' EXIT
wanted=$*
tried=0
failed=0

# Usage: release NAME BODY_OF_MAIN OUTPUT
release() {
  case " ${wanted:-$1} " in *" $1 "*) ;; *) return ;; esac

  # Like a new user, each program starts with no proof that was found for another.
  export STET_CACHE="$work/$1.cache"
  mkdir "$work/$1" && cd "$work/$1"
  stet new . tool empty > /dev/null 2>&1
  cat > src/main.stet <<END
import local/bursts { Detector, Threshold }

fn main() {
  var detector = Detector([Threshold { length: 2, count: 10 }])
  $2
}
END

  tried=$((tried + 1))
  if {
    stet add "$package" local/bursts && stet prove && stet release && out/main > ../printed &&
      echo "$3" | diff - ../printed
  } > ../log 2>&1; then
    echo "$1: released"
  else
    cat ../log
    echo "$1: FAILED"
    failed=$((failed + 1))
  fi
}

release smallest 'Console.print("{detector.feed_quiet(5).size}")' 0

echo "$failed of $tried programs failed"
[ "$tried" -gt 0 ] && [ "$failed" -eq 0 ]
