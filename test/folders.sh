#!/bin/sh
# The test build reaches the recorder from any working folder, whatever TMPDIR is.
set -eu
. "$(dirname "$0")/common"
build steps test/steps.c -ldl

top=$(mktemp -d /tmp/stackdepth.XXXXXX)
trap 'rm -r "$top"' EXIT

expect_reached() {
  echo "$1"
  export TMPDIR="$1"
  mkdir "$TMPDIR"
  record 0 sh -c 'cd / && "$@"' sh "$PWD/steps" task can touch 1
  expect_row can "$page" ok
  rmdir "$TMPDIR"
}

expect_reached relative
expect_reached "$top/with a space"

# A socket's address has room for 107 bytes. These lengths take its path from under that to over it.
for length in $(seq 30 50) 80 250; do
  expect_reached "$top/$(printf "%0${length}d" 0)"
done
