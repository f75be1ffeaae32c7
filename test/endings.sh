#!/bin/sh
# A thread gets its whole depth, wherever it goes deepest and however it ends. The long interval
# leaves that to the last look.
set -eu
. "$(dirname "$0")/common"
build endings test/endings.c

# expect_deep PLACE ENDING
expect_deep() {
  echo "$*"
  record 0 --interval 1h ./endings "$@"
  expect_between worker $((200 << 10)) $(((200 << 10) + 4 * page))
}

for place in body cleanup older_key newer_key second_round; do
  for ending in return pthread_exit cancel async_cancel early_cancel late_cancel; do
    expect_deep $place $ending
  done
done

# These end the whole process, so only the thread's body runs.
expect_deep body exit
expect_deep body main_returns
