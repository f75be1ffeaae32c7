#!/bin/sh
# A forked child's use of the stacks that it inherits. The long interval leaves that to the last look.
set -eu
. "$(dirname "$0")/common"
build forks test/forks.c

# follow STEPS
follow() {
  echo "$1"
  record 0 --interval 1h ./forks $1
}

expect_deep() {
  expect_between "$1" 512000 $((512000 + 6 * page))
  expect_row "$1" "$depth" ok
}

follow 'thread main ( deep )'
expect_deep main
