#!/bin/sh
# Each ./balance command in README.md runs as it's shown, and prints the report that follows it.
set -eu
project=$(dirname "$0")/..
cp -r "$project/examples" .
ln -s "$PROGRAM" balance

awk '/^    \.\/balance / { print > ("command" ++count) }
  /^```$/ { is_report = 0 }
  is_report { print > ("report" count) }
  /^```text$/ { is_report = 1 }' "$project/README.md"

for command in command*; do sh "$command" > "printed${command#command}"; done
for report in report*; do diff "$report" "printed${report#report}"; done
