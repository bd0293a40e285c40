#!/bin/sh
# Times a shop's family molds, and checks that each report is still the same, byte for byte.
#
#     stet build && PROGRAM=tmp/main slow/load.sh
set -eu
. "$(dirname "$0")/../test/molds.sh"
folder=$(mktemp -d)
trap 'rm -r "$folder"' EXIT

# Takes the cavities, the designs, the checksum of the report, and any switch. $step_down is a field
# to add.
run() {
  family_mold "$1" | sed "s/:160}/:160${4:+,$4}}${step_down:+,$step_down}/" > "$folder/mold.json"
  env time -f "$1 cavities, $2 designs${4:+, with a switch}${step_down:+, stepping down}: %e s, %M KB" \
    "$PROGRAM" "$folder/mold.json" --designs "$2" > "$folder/report"
  sum=$(cksum < "$folder/report" | cut -d ' ' -f 1)
  test "$sum" = "$3" || { echo "the report has changed, to $sum:"; cat "$folder/report"; exit 1; }
}

step_down=
run 4 100000 2309974447
run 8 100000 2059894807
run 16 100000 1413435049
run 32 100000 84683585
run 8 1000000 3995339246

switch='"switch":{"at_percent":98,"hold_mpa":60}'
run 4 100000 3360324938 "$switch"
run 8 100000 2774735822 "$switch"
run 16 100000 215976223 "$switch"
run 32 100000 1870536149 "$switch"

step_down='"step_down":true'
run 4 100000 148140090
run 16 100000 4146461747
run 32 100000 625495472
run 4 100000 1859542113 "$switch"
run 16 100000 473776596 "$switch"
run 32 100000 867448940 "$switch"
