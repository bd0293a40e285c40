#!/bin/sh
# Tests the output and exit codes of the built program, $PROGRAM. It runs in an empty folder.
set -eu

# Runs a command, saves what it prints in the files out and err, and checks its exit code.
expect_exit() {
  expected_code=$1
  shift
  code=0
  "$@" > out 2> err || code=$?
  if [ "$code" != "$expected_code" ]; then
    echo "$*: expected exit code $expected_code, but got $code: $(cat err)"
    exit 1
  fi
}

expect_text() {
  grep -qF -- "$2" "$1" || { echo "expected '$2' in $1, but got: $(cat "$1")"; exit 1; }
}

# Prints a small mold, whose machine's limit is $1 MPa.
fork_mold() {
  cat <<END
{
  "machine": { "flow_cm3_per_s": 10, "max_pressure_mpa": $1 },
  "cutters_mm": [2, 3, 4],
  "melt": [{ "shear_per_s": 1, "viscosity_pa_s": 100 }],
  "channels": [
    { "name": "主流道", "length_mm": 50, "min_mm": 4 },
    { "name": "a", "from": "主流道", "length_mm": 20 },
    { "name": "b", "from": "主流道", "length_mm": 20 }
  ],
  "cavities": [
    { "name": "外壳", "from": "a", "volume_cm3": 16 },
    { "name": "按钮", "from": "b", "volume_cm3": 1 }
  ]
}
END
}

fork_mold 100 > mold.json
expect_exit 0 "$PROGRAM" mold.json
expect_text out '主流道     4 mm'
expect_text out 'b          2 mm'
expect_text out '1  外壳    1.7919 s'

fork_mold 11 > weak.json
expect_exit 1 "$PROGRAM" weak.json
test ! -s out

expect_exit 2 "$PROGRAM" missing
expect_text err 'no such file or folder'
