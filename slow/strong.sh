#!/bin/sh
# Balances large molds on machines from weak to strong.
#
#     stet build && PROGRAM=tmp/main slow/strong.sh
LIMITS='110 160 200 250' STEP_DOWNS='false true' SEEDS=30 exec "$(dirname "$0")/../test/strong.sh"
