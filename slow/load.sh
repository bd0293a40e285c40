#!/bin/sh
# Times a shop's family molds, and checks that each report is still the same, byte for byte.
#
#     stet build && PROGRAM=tmp/main slow/load.sh
set -eu
folder=$(mktemp -d)
trap 'rm -r "$folder"' EXIT

# Prints a mold of $1 cavities, which a tree of two-way forks feeds.
family_mold() {
  awk -v count="$1" 'function between(low, high) {
    seed = (seed * 16807) % 2147483647
    return low + seed % (high - low + 1)
  }
  function grow(from, tips,    side, name, volume) {
    for (side = 0; side < 2; side++) {
      name = from side
      channels = channels sprintf(channel, name, from, between(20, 70))
      if (tips > 2) { grow(name, tips / 2); continue }
      channels = channels sprintf(channel, name "g", name, 1)
      volume = between(2, 24)
      total += volume
      cavities = cavities comma sprintf(cavity, name, name, volume, between(15, 22), 30 + 4 * volume)
      comma = ","
    }
  }
  BEGIN {
    seed = 12345 * count
    channel = ",{\"name\":\"%s\",\"from\":\"%s\",\"length_mm\":%d}"
    cavity = "{\"name\":\"part-%s\",\"from\":\"%sg\",\"volume_cm3\":%d," \
      "\"wall\":{\"thickness_mm\":%de-1,\"flow_length_mm\":%d}}"
    point = "{\"shear_per_s\":%s,\"viscosity_pa_s\":%s}"
    grow("s", count)
    printf "{\"machine\":{\"flow_cm3_per_s\":%d,\"max_pressure_mpa\":160},", total * 0.85
    print "\"cutters_mm\":[0.8,1,1.2,1.5,1.8,2,2.5,3,3.5,4,4.5,5,6,7,8],"
    printf "\"melt\":[" point "," point "," point "," point "," point "],",
      10, 2400, 100, 900, 1000, 220, 10000, 44, 100000, "8.5"
    print "\"channels\":[{\"name\":\"s\",\"length_mm\":60}" channels "],"
    print "\"cavities\":[" cavities "]}"
  }'
}

# Takes the cavities, the designs, the checksum of the report, and any switch. $step_down is a field
# to add.
run() {
  family_mold "$1" | sed "s/:160}/:160${4:+,$4}}${step_down:+,$step_down}/" > "$folder/mold.json"
  env time -f "$1 cavities, $2 designs${4:+, with a switch}${step_down:+, stepping down}: %e s, %M KB" \
    "$PROGRAM" "$folder/mold.json" --designs "$2" > "$folder/report"
  sum=$(cksum < "$folder/report" | cut -d ' ' -f 1)
  test "$sum" = "$3" || { echo "the report has changed, to $sum:"; cat "$folder/report"; exit 1; }
}

step_down=
run 4 100000 2940326280
run 8 100000 1659076895
run 16 100000 2454941972
run 32 100000 512925412
run 8 1000000 587985645

switch='"switch":{"at_percent":98,"hold_mpa":60}'
run 4 100000 3433849840 "$switch"
run 8 100000 649626966 "$switch"
run 16 100000 3194812153 "$switch"
run 32 100000 1384300474 "$switch"

step_down='"step_down":true'
run 4 100000 4195619106
run 16 100000 2631041969
run 32 100000 764018946
run 4 100000 1859542113 "$switch"
run 16 100000 1631875838 "$switch"
run 32 100000 3423538575 "$switch"
