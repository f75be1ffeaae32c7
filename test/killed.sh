#!/bin/sh
# A process may end at any point in a message. The run is still saved, and no row is wrong.
set -eu
. "$(dirname "$0")/common"
build killer test/killer.c
./killer || { [ $? = 77 ] && skip "ptrace isn't allowed"; exit 1; }

record 0 ./killer
grep '^t[0-9]' table > rows
wrong=$(awk -v depth=$((3 * page)) '!($7 == "incomplete" || ($3 == depth && $7 == "ok"))' rows)
[ -z "$wrong" ] || fail "these rows are wrong: $wrong"
head -n 1 rows | grep -q ' incomplete$' || fail 'a task that was killed at once passed for complete'
tail -n 1 rows | grep -q ' ok$' || fail 'the task that ran to its end is in doubt'
