#!/bin/sh
# A task that overflows its stack isn't ok, if it's built as we say.
set -eu
. "$(dirname "$0")/common"
require_4k_pages

in_readme=$(sed -n 's/^    cc \(.*\) -Iinclude .*/\1/p' "$project/README.md")
in_header=$(sed -n 's/^ \* Build with \(-[^.]*\)\..*/\1/p' "$project/include/stackdepth.h")

for flags in "$in_readme" "$in_header" "$in_readme -O2"; do
  cc $flags -I"$project/include" -o overflow "$project/test/overflow.c"
  for bytes in 66000 70000 73000 80000 131072 500000; do
    echo "$flags: $bytes"
    record 1 ./overflow thread $bytes
    expect_exit 2 "$PROGRAM" report run.json --sizes
    expect_text err 'logger is incomplete'

    # With no guard page, it runs on.
    record 0 ./overflow own $bytes
    expect_row logger '>=65536' 'incomplete, too small'
  done

  # A buffer that fits is measured.
  for kind in thread own; do
    record 0 ./overflow $kind 30000
    expect_between logger 30000 $((30000 + 3 * page))
    expect_status logger ok
  done
done
