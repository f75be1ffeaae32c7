#!/bin/sh
# The test build reaches the recorder, whatever TMPDIR is.
set -eu
. "$(dirname "$0")/common"
build subject test/subject.c

top=$(mktemp -d /tmp/stackdepth.XXXXXX)
trap 'rm -r "$top"' EXIT

export TMPDIR="$top/$(printf '%080d' 0)"
mkdir "$TMPDIR"
record 0 ./subject steps map task 0 $((4 * page)) can touch $((3 * page))
expect_row can "$page" ok
