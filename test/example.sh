#!/bin/sh
# Follows README.md's example, from the test build to a regression, a target and the sizes.
set -eu
. "$(dirname "$0")/common"
build ecu examples/ecu.c

mkdir runs
"$PROGRAM" record -s idle -o runs/idle.json ./ecu 1 24
"$PROGRAM" record -s storm -o runs/storm.json ./ecu 40 2
expect_exit 0 "$PROGRAM" report runs
grep -q '^can_rx .* storm .* ok$' out || fail 'storm drives can_rx deepest'
grep -q '^logger .* idle .* ok$' out || fail 'idle drives logger deepest'

cp -r runs baseline
"$PROGRAM" record -s storm -o runs/storm.json ./ecu 60 2
expect_exit 1 "$PROGRAM" report runs --baseline baseline
[ "$(awk '$NF == "regression" { print $1 }' out)" = can_rx ] || fail 'only can_rx has regressed'

cat > ecu.txt << END
# Body controller
ram 196608
task 90112 1 can_rx
task 45056 2 logger
margin 50% can_rx
host watchdog
END

expect_exit 1 "$PROGRAM" report runs --target ecu.txt
grep -q '^can_rx .* 90112 .* over target$' out || fail 'can_rx has outgrown the hardware'
expect_text out 'Target total: 180224 of 196608'

suggested() { awk -v task="$1" '$1 == task { print $6 }' table; }

cp out table
expect_exit 1 "$PROGRAM" report runs --sizes --target ecu.txt
printf 'task %s 1 can_rx\ntask %s 2 logger\n' "$(suggested can_rx)" "$(suggested logger)" |
  cmp - out || fail "the sizes are the table's, without the host task"

"$PROGRAM" report runs > table
expect_exit 0 "$PROGRAM" report runs --sizes
for task in can_rx logger watchdog; do echo "task $(suggested $task) 1 $task"; done |
  cmp - out || fail "the sizes are the table's"
