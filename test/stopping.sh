#!/bin/sh
# Records programs that don't end by themselves, and checks that nothing is left behind.
set -eu
. "$(dirname "$0")/common"
build subject test/subject.c

# The socket only goes in a TMPDIR with a short path, which the current folder may not have.
TMPDIR=$(mktemp -d /tmp/stackdepth.XXXXXX)
export TMPDIR
trap 'rm -r "$TMPDIR"' EXIT

# Waits up to 20 seconds for a command to succeed.
eventually() {
  for _ in $(seq 200); do
    if "$@"; then return; fi
    sleep 0.1
  done
  fail "never true: $*"
}

subject_has_gone() { ! grep -qs . "/proc/$(cat pid)/maps"; }

expect_nothing_left() {
  eventually subject_has_gone
  [ -z "$(ls -A "$TMPDIR")" ] || fail 'the socket was left behind'
  rm pid
}

for kind in endless stubborn; do
  record 0 --duration 2s --interval 1h sh -c "./subject $kind; exit"
  expect_row loop $((6 * page)) ok
  [ ! -s err ] || fail 'the shutdown printed something'
  expect_nothing_left
done

# An interrupted recording leaves the earlier result alone.
echo earlier > run.json
"$PROGRAM" record -s s -o run.json sh -c './subject stubborn; exit' &
recorder=$!
eventually test -s pid
kill -TERM $recorder
expect_exit 143 wait $recorder
[ "$(cat run.json)" = earlier ] || fail 'an interrupted run was saved'
expect_nothing_left
