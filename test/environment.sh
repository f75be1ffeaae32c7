#!/bin/sh
# What a test build does to its environment has no bearing on its measurements.
set -eu
. "$(dirname "$0")/common"
[ "$page" = 4096 ] || { echo 'these depths are for pages of 4 KiB' > "$SKIP_FILE"; exit 0; }
build forks test/forks.c -ldl

record 0 ./forks run 100 clearenv run 200000
expect_sizes 'task 258048 1 w'
