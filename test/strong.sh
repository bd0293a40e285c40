#!/bin/sh
# A strong machine gets an even mold. slow/strong.sh runs this with more cases.
set -eu
. "$(dirname "$0")/molds.sh"

# Takes the command that prints a mold, the limit and step_down. It prints the short shot's gap, if
# the recommended design is within the limit.
gap() {
  $1 switch=true limit="$2" step_down="$3" | "$PROGRAM" - | awk -v limit="$2" '
    /^Short shot/ { gap = $3 + 0 }
    /^Peak pressure/ { ok = $3 <= limit }
    END { print gap; exit !ok }'
}

for mold in 'family_mold 32' fishbone_mold; do
  for step_down in ${STEP_DOWNS:-true}; do
    for limit in ${LIMITS:-200}; do
      points=$(gap "$mold" "$limit" "$step_down")
      echo "$mold, step_down $step_down, $limit MPa: $points points apart"
      awk "BEGIN { exit !($points <= 10) }"
    done
  done
done

# A stronger machine can run all that a weaker one can, so only luck should leave it worse off.
for seed in $(seq "${SEEDS:-4}"); do
  step_down=$([ $((seed % 2)) = 0 ] && echo true || echo false)
  weak=$(gap "drawn_mold $seed" 110 "$step_down")
  strong=$(gap "drawn_mold $seed" 250 "$step_down")
  echo "drawn_mold $seed, step_down $step_down: $weak points apart at 110 MPa, and $strong at 250"
  awk "BEGIN { exit !($strong <= $weak + 5) }"
done
