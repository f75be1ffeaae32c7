#!/bin/sh
# A process is measured in its own memory, though it has shared another's.
set -eu
. "$(dirname "$0")/common"
[ "$page" = 4096 ] || { echo 'these depths are for pages of 4 KiB' > "$SKIP_FILE"; exit 0; }
build forks test/forks.c -ldl

for before in 'run 20000' ''; do
  record 0 ./forks $before { stackdepth_exit become run 200000 }
  expect_sizes 'task 258048 1 w'
done
