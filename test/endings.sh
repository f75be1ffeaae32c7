#!/bin/sh
# A thread gets its whole depth, wherever it goes deepest and however it ends.
set -eu
. "$(dirname "$0")/common"
build endings test/endings.c

for place in body cleanup older_key newer_key second_round; do
  for ending in return pthread_exit cancel async_cancel early_cancel late_cancel; do
    follow ./endings $place $ending
    expect_deep worker
  done
done

# These end the whole process, so only the thread's body runs.
for ending in exit main_returns; do
  follow ./endings body $ending
  expect_deep worker
done
