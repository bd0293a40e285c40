#!/bin/sh
# Balances molds of 32 cavities on machines from weak to strong.
#
#     stet build && PROGRAM=tmp/main slow/strong.sh
LIMITS='110 160 200 250' STEP_DOWNS='false true' exec "$(dirname "$0")/../test/strong.sh"
