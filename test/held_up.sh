#!/bin/sh
# A build that the recorder keeps waiting is either measured in full or refused.
set -eu
. "$(dirname "$0")/common"
require_4k_pages
build steps test/steps.c -ldl

save_without_hanging() { timeout --foreground 30 "$PROGRAM" record -s s -o run.json "$@"; }

# The recorder has an open file for each process.
for files in 64 65 66 67 100; do
  (
    ulimit -n $files
    for limit in '--duration 2s' ''; do
      expect_refusal 'open files' save_without_hanging $limit ./steps run 100 idlers 100 run 200000
    done

    record 0 ./steps run 100 idlers 20 run 200000
    expect_sizes 'task 258048 1 w'
  )
done

# It has 256 connections.
for limit in '--duration 900ms' '--duration 1h' ''; do
  expect_refusal 'connections' save_without_hanging $limit ./steps run 100 connect 256 run 200000
done

record 0 --duration 2s ./steps run 100 connect 255 run 200000 pause
expect_sizes 'task 258048 1 w'

# It's paused for longer than the run's duration, while the build waits for an answer.
mkfifo keys
"$PROGRAM" record -s s -o run.json --duration 2s ./steps run 100 create ready read run 200000 pause < keys &
recorder=$!
exec 3> keys
until [ -e ready ]; do
  kill -0 $recorder
  sleep 0.01
done
kill -STOP $recorder
echo y >&3
sleep 3
kill -CONT $recorder
expect_exit 0 wait $recorder
expect_sizes 'task 258048 1 w'
