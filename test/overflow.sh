#!/bin/sh
# A task that overflows its stack isn't ok, if it's built as we say.
set -eu
. "$(dirname "$0")/common"
[ "$page" = 4096 ] || { echo 'these stacks are for pages of 4 KiB' > "$SKIP_FILE"; exit 0; }

flags=$(sed -n 's/^    cc \(.*\) -Iinclude .*/\1/p' "$project/README.md")
cc $flags -I"$project/include" -o overflow "$project/test/overflow.c"
record 1 ./overflow thread 80000
expect_exit 2 "$PROGRAM" report run.json --sizes
expect_text err 'logger is incomplete'
