#!/bin/sh
# Locking makes pages of the main thread's stack present, and they mustn't pass for its use.
set -eu
. "$(dirname "$0")/common"
require_4k_pages
build steps test/steps.c -ldl
./steps lock 2> /dev/null || skip "memory can't be locked"

size=$((1 << 20))
use() { echo "touch_at $((size - $1))"; }

record 0 sh -c "./steps main lock task early $(use 20000) &&
  ./steps main task late lock $(use 20000) &&
  ./steps main task deep $(use 200000) &&
  ./steps main task shallow $(use 40000)"
expect_exit 2 "$PROGRAM" report run.json --sizes
expect_text err 'early is unmeasurable, late is incomplete'
printf 'task 262144 1 deep\ntask 65536 1 shallow\nhost early\nhost late\n' > ecu.txt
expect_exit 1 "$PROGRAM" report run.json --sizes --target ecu.txt
printf 'task 253952 1 deep\ntask 53248 1 shallow\n' | diff - out

# Only a fork has the recorder look before the end.
on_main() { follow ./steps main "$@"; }

# expect_at_most DEPTH: the row is a lower bound, and a true one.
expect_at_most() {
  expect_status t incomplete
  expect_text table 'Note: t in s: its stack was locked in memory before the task was done'
  [ "$(grep -c '^Note' table)" = 1 ] || fail 'there is another note'
  bound=$(awk '$1 == "t" { print substr($3, 3) }' table)
  [ "$bound" -le "$1" ] || fail "the task only went $1 deep"
}

lock_used_page="$(use 8192) lock_range $((size - 4096)) $size"

# Whatever is locked, and whenever, no row has a depth that the task didn't reach.
for depth in 20480 102400 204800 819200; do
  used="fill_range $((size - depth)) $size"
  for harmless in '' lock_future lock_on_fault lock_variable "$lock_used_page"; do
    for steps in "$harmless task t $used" "task t $used $harmless fork"; do
      on_main $steps
      expect_row t $depth ok
    done
  done

  on_main lock task t $used fork
  expect_row t - unmeasurable
  expect_text table 'Note: t in s: its stack was already locked in memory at the start'

  for steps in "lock $used" "$used lock" "lock $used fork" "lock fork unlock $used"; do
    on_main task t $steps
    expect_at_most $depth

    # A lock doesn't make a stack grow, so a depth past what Linux first maps is the task's own.
    [ $depth -lt 204800 ] || expect_row t ">=$depth" incomplete
  done
done

# A lock of a part of the stack counts too, and so does one that reaches the end of a small range.
on_main task t $(use 20000) lock_range $((size - 65536)) $size
expect_at_most 20480
on_main task_range $((size - 65536)) $size t $(use 20000) lock
expect_at_most 20480

# What was seen before the lock is kept, and a last page that the task touched has its own note.
on_main task t $(use 20000) fork lock
expect_row t '>=20480' incomplete
on_main task t lock touch_at 0
expect_text table 'Note: t in s: it reached its last page'
