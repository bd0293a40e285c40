#!/bin/sh
# A search that tries nearly all of a mold's designs still finds the last ones soon.
set -eu

# Two channels and 317 cutters make just over the default number of designs.
cat > fine.json <<END
{
  "machine": { "flow_cm3_per_s": 10, "max_pressure_mpa": 100 },
  "cutters_mm": [$(seq -s , -f '%ge-2' 200 516)],
  "melt": [{ "shear_per_s": 1, "viscosity_pa_s": 100 }],
  "channels": [
    { "name": "sprue", "length_mm": 50, "min_mm": 4, "max_mm": 4 },
    { "name": "a", "from": "sprue", "length_mm": 20 },
    { "name": "b", "from": "sprue", "length_mm": 20 }
  ],
  "cavities": [
    { "name": "big", "from": "a", "volume_cm3": 16 },
    { "name": "small", "from": "b", "volume_cm3": 1 }
  ]
}
END
timeout 20 "$PROGRAM" fine.json > out
grep -q '^Tried 100,000 of the designs' out

# A row of 24 channels has 6^24 designs with 6 cutters, and just 118,755 of them step down.
cat > row.json <<END
{
  "machine": { "flow_cm3_per_s": 10, "max_pressure_mpa": 100 },
  "cutters_mm": [2, 3, 4, 5, 6, 7],
  "step_down": true,
  "melt": [{ "shear_per_s": 1, "viscosity_pa_s": 100 }],
  "channels": [
    { "name": "c1", "length_mm": 5 }
    $(seq 2 24 | awk '{ printf ",{\"name\":\"c%d\",\"from\":\"c%d\",\"length_mm\":5}", $1, $1 - 1 }')
  ],
  "cavities": [{ "name": "cap", "from": "c24", "volume_cm3": 10 }]
}
END
timeout 20 "$PROGRAM" row.json --designs 118755 > out
grep -q '^Tried all 118,755 designs' out
timeout 20 "$PROGRAM" row.json --designs 118754 > out
grep -q '^Tried 118,754 of the designs' out
