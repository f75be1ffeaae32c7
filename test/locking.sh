#!/bin/sh
# Locking makes pages of the main thread's stack present, and they mustn't pass for its use.
set -eu
. "$(dirname "$0")/common"
[ "$page" = 4096 ] || { echo 'these depths are for pages of 4 KiB' > "$SKIP_FILE"; exit 0; }
build subject test/subject.c
./subject steps lock 2> /dev/null || { echo "memory can't be locked" > "$SKIP_FILE"; exit 0; }

size=$((1 << 20))
task="task 0 $size"
use() { echo "touch $((size - $1))"; }

record 0 sh -c "./subject steps main lock $task early $(use 20000) &&
  ./subject steps main $task late lock $(use 20000) &&
  ./subject steps main $task deep $(use 200000) &&
  ./subject steps main $task shallow $(use 40000)"
expect_exit 2 "$PROGRAM" report run.json --sizes
expect_text err 'early is unmeasurable, late is incomplete'
printf 'task 262144 1 deep\ntask 65536 1 shallow\nhost early\nhost late\n' > ecu.txt
expect_exit 1 "$PROGRAM" report run.json --sizes --target ecu.txt
printf 'task 253952 1 deep\ntask 53248 1 shallow\n' | diff - out
