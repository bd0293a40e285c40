#!/bin/sh
# Balances 16 unequal cavities, on the real vector code.
set -eu
. "$(dirname "$0")/molds.sh"

large_mold() { family_mold 16 ranges=usual limit=150 "$@"; }

large_mold | "$PROGRAM" - > out
cat out
grep -q '^Tried 100,000 of the designs' out
test "$(grep -cE '^s[01g]* +(0.8|1|1.2|1.5|1.8|2|2.5|3|3.5|4|4.5|5|6|7|8) mm$' out)" = 47
test "$(grep -c ' part-' out)" = 16
grep -q ' s, within the ' out
awk '/^Peak pressure/ { ok = $3 <= 150 } END { exit !ok }' out

large_mold switch=true | "$PROGRAM" - --designs 5000 > out
test "$(grep -cE ' part-.*[0-9]% ' out)" = 16
awk '/^Peak pressure/ { ok = 60 <= $3 && $3 <= 150 } END { exit !ok }' out

# Stepping down, no channel is wider than its feeder, whose name is its own less the last letter.
for switch in false true; do
  large_mold step_down=true switch=$switch | "$PROGRAM" - > out
  grep -q '^Tried 100,000 of the designs' out
  awk '/^s[01g]* .* mm$/ {
    mm[$1] = $2
    if (count++ > 0 && $2 > mm[substr($1, 1, length($1) - 1)]) wider++
  }
  END { exit !(count == 47 && !wider) }' out
done
