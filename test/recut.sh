#!/bin/sh
# Trying most of a mold's designs should take about as long as trying them all, at most. The mold
# has been cut, and six of its gates are to be recut.
set -eu
. "$(dirname "$0")/molds.sh"

# Prints the seconds of CPU time that $1 designs take, which other scripts' load hardly affects.
cpu_seconds() {
  STET_CORES=1 "$PROGRAM" mold.json --designs "$1" > "report$1"
  times > "times$1"
  awk -F '[ms]' 'NR == 2 { print 60 * $1 + $2 }' "times$1"
}

# A goal that's missed leaves every design to be filled, and one that's met lets most be skipped.
for goal in 0.01 0.89; do
  family_mold 16 ranges=recut limit=400 together_s="$goal" > mold.json
  cpu_seconds 117649 > all &
  cpu_seconds 100000 > most &
  wait

  echo "with a goal of $goal s, all take $(cat all) s, and most take $(cat most) s"
  grep -q '^Tried all 117,649 designs' report117649
  grep -q '^Tried 100,000 of the designs' report100000
  test "$(grep ^Waste report100000)" = "$(grep ^Waste report117649)"
  awk -v all="$(cat all)" '{ exit !($1 <= 1.5 * all + 0.25) }' most
done
