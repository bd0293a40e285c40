#!/bin/sh
# Balances 16 unequal cavities with the default number of designs, on the real vector code.
set -eu

awk 'function grow(from, depth,    side, name) {
  for (side = 0; side < 2; side++) {
    name = from side
    length_mm = 20 + (++count * 17) % 41
    channels = channels sprintf(",{\"name\":\"%s\",\"from\":\"%s\",\"length_mm\":%d,\"min_mm\":2}",
      name, from, length_mm)
    if (depth > 1) { grow(name, depth - 1); continue }
    channels = channels sprintf(",{\"name\":\"%sg\",\"from\":\"%s\",\"length_mm\":1,\"max_mm\":2.5}",
      name, name)
    cavities = cavities comma sprintf("{\"name\":\"part-%s\",\"from\":\"%sg\",\"volume_cm3\":%d,%s}",
      name, name, 3 + (count * 7) % 16, "\"wall\":{\"thickness_mm\":2,\"flow_length_mm\":80}")
    comma = ","
  }
}
BEGIN {
  grow("s", 4)
  print "{\"machine\":{\"flow_cm3_per_s\":130,\"max_pressure_mpa\":150},"
  print "\"cutters_mm\":[0.8,1,1.2,1.5,1.8,2,2.5,3,3.5,4,4.5,5,6,7,8],"
  print "\"melt\":[{\"shear_per_s\":10,\"viscosity_pa_s\":2400},"
  print "{\"shear_per_s\":1000,\"viscosity_pa_s\":220},{\"shear_per_s\":1e5,\"viscosity_pa_s\":8.5}],"
  print "\"channels\":[{\"name\":\"s\",\"length_mm\":60,\"min_mm\":5}" channels "],"
  print "\"cavities\":[" cavities "]}"
}' > mold.json

"$PROGRAM" mold.json > out
cat out
grep -q '^Tried 100,000 of the designs' out
test "$(grep -cE '^s[01g]* +(0.8|1|1.2|1.5|1.8|2|2.5|3|3.5|4|4.5|5|6|7|8) mm$' out)" = 47
test "$(grep -c ' part-' out)" = 16
grep -q ' s, within the ' out
awk '/^Peak pressure/ { ok = $3 <= 150 } END { exit !ok }' out

# However the cores share the work, the answer is the same.
"$PROGRAM" mold.json --designs 5000 > first
for cores in 1 3 8; do
  STET_CORES=$cores "$PROGRAM" mold.json --designs 5000 | cmp - first
done

# The same with a switch.
sed 's/:150}/:150,"switch":{"at_percent":98,"hold_mpa":60}}/' mold.json > switched.json
"$PROGRAM" switched.json --designs 5000 > first
test "$(grep -cE ' part-.*[0-9]% ' first)" = 16
awk '/^Peak pressure/ { ok = 60 <= $3 && $3 <= 150 } END { exit !ok }' first
STET_CORES=1 "$PROGRAM" switched.json --designs 5000 | cmp - first

# Two channels and 317 cutters make just over the default number of designs.
cat > fine.json <<END
{
  "machine": { "flow_cm3_per_s": 10, "max_pressure_mpa": 100 },
  "cutters_mm": [$(seq -s , -f '%ge-2' 200 516)],
  "melt": [{ "shear_per_s": 1, "viscosity_pa_s": 100 }],
  "channels": [
    { "name": "sprue", "length_mm": 50, "min_mm": 4, "max_mm": 4 },
    { "name": "a", "from": "sprue", "length_mm": 20 },
    { "name": "b", "from": "sprue", "length_mm": 20 }
  ],
  "cavities": [
    { "name": "big", "from": "a", "volume_cm3": 16 },
    { "name": "small", "from": "b", "volume_cm3": 1 }
  ]
}
END
timeout 20 "$PROGRAM" fine.json > out
grep -q '^Tried 100,000 of the designs' out

# Stepping down, no channel is wider than its feeder, whose name is its own less the last letter.
for file in mold.json switched.json; do
  sed 's/"melt"/"step_down":true,"melt"/' "$file" > stepped.json
  "$PROGRAM" stepped.json > out
  grep -q '^Tried 100,000 of the designs' out
  awk '/^s[01g]* .* mm$/ {
    mm[$1] = $2
    if (count++ > 0 && $2 > mm[substr($1, 1, length($1) - 1)]) wider++
  }
  END { exit !(count == 47 && !wider) }' out
  "$PROGRAM" stepped.json --designs 5000 > first
  STET_CORES=1 "$PROGRAM" stepped.json --designs 5000 | cmp - first
done

# A row of 24 channels has 6^24 designs with 6 cutters, and just 118,755 of them step down.
cat > row.json <<END
{
  "machine": { "flow_cm3_per_s": 10, "max_pressure_mpa": 100 },
  "cutters_mm": [2, 3, 4, 5, 6, 7],
  "step_down": true,
  "melt": [{ "shear_per_s": 1, "viscosity_pa_s": 100 }],
  "channels": [
    { "name": "c1", "length_mm": 5 }
    $(seq 2 24 | awk '{ printf ",{\"name\":\"c%d\",\"from\":\"c%d\",\"length_mm\":5}", $1, $1 - 1 }')
  ],
  "cavities": [{ "name": "cap", "from": "c24", "volume_cm3": 10 }]
}
END
timeout 20 "$PROGRAM" row.json --designs 118755 > out
grep -q '^Tried all 118,755 designs' out
timeout 20 "$PROGRAM" row.json --designs 118754 > out
grep -q '^Tried 118,754 of the designs' out
