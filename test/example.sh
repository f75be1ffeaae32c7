#!/bin/sh
# Follows README.md's example, from the test build to a regression.
set -eu
. "$(dirname "$0")/common"
build ecu examples/ecu.c

mkdir runs
"$PROGRAM" record -s idle -o runs/idle.json ./ecu 1 24
"$PROGRAM" record -s storm -o runs/storm.json ./ecu 40 2
expect_exit 0 "$PROGRAM" report runs
grep -q '^can_rx .* storm .* ok$' out || fail 'storm drives can_rx deepest'
grep -q '^logger .* idle .* ok$' out || fail 'idle drives logger deepest'

cp -r runs baseline
"$PROGRAM" record -s storm -o runs/storm.json ./ecu 60 2
expect_exit 1 "$PROGRAM" report runs --baseline baseline
[ "$(awk '$NF == "regression" { print $1 }' out)" = can_rx ] || fail 'only can_rx has regressed'
