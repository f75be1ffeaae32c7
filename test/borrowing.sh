#!/bin/sh
# A process is measured in its own memory, though it has shared another's.
set -eu
. "$(dirname "$0")/common"
require_4k_pages
build steps test/steps.c -ldl

for before in 'run 20000' ''; do
  record 0 ./steps $before { stackdepth_exit become run 200000 }
  expect_sizes 'task 258048 1 w'
done

# Whatever a process says before its exec, and whether or not it's looked at afterwards, its report
# is the same as if nobody shared its old memory.
for interval in 1h 5ms; do
  for said in '' stackdepth_exit done 'task old' 'task old touch 3 done' 'task old stackdepth_exit'; do
    steps="$said become nap run 200000 task new touch 5"
    echo "$interval $steps"
    record 0 --interval $interval ./steps $steps
    expect_row w 204800 ok
    expect_row new 20480 ok
    mv table alone

    for sharing in "{ $steps }" "{ { $steps } _exit }" "{ become { $steps } }" "lend_memory $steps"; do
      record 0 --interval $interval ./steps $sharing
      diff alone table
    done
  done
done

# What the child says leaves its parent's stacks open, and what it touches there counts.
follow ./steps task own { touch 3 stackdepth_exit exec } touch 2
expect_row own 12288 ok
follow ./steps task own { touch 3 stackdepth_exit exec } touch 9
expect_row own 36864 ok
