#!/bin/sh
# A thread gets its whole depth, however it ends. The long interval leaves that to the last look.
set -eu
. "$(dirname "$0")/common"
build endings test/endings.c

# expect_deep PLACE ENDING
expect_deep() {
  echo "$*"
  record 0 --interval 1h ./endings "$@"
  expect_between worker $((200 << 10)) $(((200 << 10) + 4 * page))
}

for ending in return pthread_exit exit main_returns cancel async_cancel early_cancel late_cancel; do
  expect_deep body $ending
done

expect_deep newer_key return
