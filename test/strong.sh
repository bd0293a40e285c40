#!/bin/sh
# A strong machine gets an even mold of 32 cavities. slow/strong.sh runs this with more cases.
set -eu
. "$(dirname "$0")/molds.sh"
switch='"switch":{"at_percent":98,"hold_mpa":60}'

for mold in 'family_mold 32' fishbone_mold; do
  for step_down in ${STEP_DOWNS:-true}; do
    for limit in ${LIMITS:-200}; do
      report=$($mold | sed "s/:160}/:$limit,$switch},\"step_down\":$step_down/" | "$PROGRAM" -)
      gap=$(echo "$report" | awk '/^Short shot/ { print $3 + 0 }')
      echo "$mold, step_down $step_down, $limit MPa: $gap points apart"
      echo "$report" | awk -v gap="$gap" -v limit="$limit" '
        /^Peak pressure/ { ok = gap != "" && gap <= 10 && $3 <= limit } END { exit !ok }'
    done
  done
done
