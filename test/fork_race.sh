#!/bin/sh
# No child's use is lost, whatever other threads announce or end during its fork.
set -eu
. "$(dirname "$0")/common"
build fork_race test/fork_race.c

follow ./fork_race
sort -u out > used
[ "$(wc -l < used)" -ge 200 ] || fail 'some children never ran'
awk -v depth=$((10 * page)) '$3 == depth { print $1 }' table | sort | diff used -
[ "$(grep -c '^t[0-9]*   *[0-9].* ok$' table)" = 800 ] || fail 'a task has a doubt or a copy'
