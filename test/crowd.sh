#!/bin/sh
# Records 500 threads at once, which is more than the recorder has connections for.
set -eu
. "$(dirname "$0")/common"
build crowd test/crowd.c

record 0 --interval 1ms ./crowd 500
right_rows=$(awk -v page="$page" '/^t/ && $3 == (substr($1, 2) % 16 + 1) * page && $7 == "ok"' table | wc -l)
[ "$right_rows" -eq 500 ] || fail "only $right_rows tasks were measured correctly"
grep -q '^member (x500) .* ok$' table || fail 'the pool was miscounted'
