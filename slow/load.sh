#!/bin/sh
# Times a shop's family molds, and checks that each report is still the same, byte for byte.
#
#     stet build && PROGRAM=tmp/main slow/load.sh
set -eu
. "$(dirname "$0")/../test/molds.sh"
folder=$(mktemp -d)
trap 'rm -r "$folder"' EXIT

# Takes the cavities, the designs, the checksum of the report, and any switch. $step_down is a field
# to add.
run() {
  family_mold "$1" | sed "s/:160}/:160${4:+,$4}}${step_down:+,$step_down}/" > "$folder/mold.json"
  env time -f "$1 cavities, $2 designs${4:+, with a switch}${step_down:+, stepping down}: %e s, %M KB" \
    "$PROGRAM" "$folder/mold.json" --designs "$2" > "$folder/report"
  sum=$(cksum < "$folder/report" | cut -d ' ' -f 1)
  test "$sum" = "$3" || { echo "the report has changed, to $sum:"; cat "$folder/report"; exit 1; }
}

step_down=
run 4 100000 2309974447
run 8 100000 4291887502
run 16 100000 1373135905
run 32 100000 1801298983
run 8 1000000 92437905

switch='"switch":{"at_percent":98,"hold_mpa":60}'
run 4 100000 419301224 "$switch"
run 8 100000 4075155595 "$switch"
run 16 100000 2889599823 "$switch"
run 32 100000 446718200 "$switch"

step_down='"step_down":true'
run 4 100000 148140090
run 16 100000 2424319140
run 32 100000 2786300588
run 4 100000 1859542113 "$switch"
run 16 100000 47465011 "$switch"
run 32 100000 1937091913 "$switch"
