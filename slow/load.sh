#!/bin/sh
# Times a shop's family molds, and checks that each report is still the same, byte for byte.
#
#     stet build && PROGRAM=tmp/main slow/load.sh
set -eu
. "$(dirname "$0")/../test/molds.sh"
folder=$(mktemp -d)
trap 'rm -r "$folder"' EXIT

# Takes the cavities, the designs, the checksum of the report, and any of the mold's settings.
run() {
  cavities=$1 designs=$2 expected=$3
  shift 3
  family_mold "$cavities" "$@" > "$folder/mold.json"
  env time -f "$cavities cavities, $designs designs${*:+, $*}: %e s, %M KB" \
    "$PROGRAM" "$folder/mold.json" --designs "$designs" > "$folder/report"
  sum=$(cksum < "$folder/report" | cut -d ' ' -f 1)
  if [ "$sum" != "$expected" ]; then
    echo "the report has changed, to $sum:"
    cat "$folder/report"
    exit 1
  fi
}

run 4 100000 2309974447
run 8 100000 2059894807
run 16 100000 1413435049
run 32 100000 84683585
run 8 1000000 3995339246

run 4 100000 3360324938 switch=true
run 8 100000 2774735822 switch=true
run 16 100000 215976223 switch=true
run 32 100000 1870536149 switch=true

run 4 100000 148140090 step_down=true
run 16 100000 4146461747 step_down=true
run 32 100000 625495472 step_down=true
run 4 100000 1859542113 switch=true step_down=true
run 16 100000 473776596 switch=true step_down=true
run 32 100000 867448940 switch=true step_down=true
