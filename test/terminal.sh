#!/bin/sh
# At a terminal, a test build runs as it does alone, or else the recording is refused.
set -eu
. "$(dirname "$0")/common"
[ "$page" = 4096 ] || { echo 'these depths are for pages of 4 KiB' > "$SKIP_FILE"; exit 0; }
build forks test/forks.c -ldl
build pty test/pty.c

# record_in PLACE KEYS CODE ARGUMENTS...
record_in() {
  echo "$*"
  place=$1 keys=$2 record_code=$3
  shift 3
  rm -f run.json
  expect_exit "$record_code" ./pty "$place" "$keys" "$PROGRAM" record -s s -o run.json "$@"
}

for limit in '--duration 2s' ''; do
  record_in foreground '' 0 $limit ./forks run 100 set_mode run 200000
  expect_sizes 'task 258048 1 w'
done
