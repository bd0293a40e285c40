#!/bin/sh
# However the cores share the work, the answer is the same.
set -eu
. "$(dirname "$0")/molds.sh"

for switch in false true; do
  for step_down in false true; do
    family_mold 16 ranges=usual limit=150 switch=$switch step_down=$step_down > mold.json
    "$PROGRAM" mold.json --designs 5000 > first
    for cores in 1 3 8; do
      STET_CORES=$cores "$PROGRAM" mold.json --designs 5000 | cmp - first
    done
  done
done
