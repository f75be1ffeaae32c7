#!/bin/sh
# A thread's row has its own stack and its own depth, whatever ran before it.
set -eu
. "$(dirname "$0")/common"
require_4k_pages
build reuse test/reuse.c -Wl,-z,now
unset GLIBC_TUNABLES

expect_exit 0 "$PROGRAM" record -s boot -o run.json ./reuse init 256 20 control 64 56 blink 256 16
expect_exit 1 "$PROGRAM" report run.json
diff - out << 'END'
Host measurements in bytes. Page size: 4096. Margin: 25%.

TASK      STACK  DEEPEST  SCENARIO  MARGIN  SUGGESTED  STATUS
blink    262144    16384  boot        4096      20480  ok
control   65536    57344  boot       14336      73728  too small
init     262144    20480  boot        5120      28672  ok

Total suggested: 122880
END

# The second thread's stack is smaller than the first's, as large, or larger.
for tunables in '' glibc.malloc.arena_max=2 glibc.malloc.arena_max=2:glibc.pthread.rseq=0; do
  export GLIBC_TUNABLES=$tunables
  for size in 64 128 256 512; do
    record 0 ./reuse first 256 200 second $size 12
    expect_row second 12288 ok
    grep -q "^second  *$((size << 10)) " table || fail "second didn't get $size KiB"
  done
done

# expect_tunables USERS PROGRAMS: what the program is given, for the user's setting.
expect_tunables() {
  export GLIBC_TUNABLES="$1"
  record 0 sh -c 'printenv GLIBC_TUNABLES && ./reuse only 64 12'
  [ "$(cat out)" = "$2" ] || fail "expected GLIBC_TUNABLES=$2"
}

cache=glibc.pthread.stack_cache_size other=glibc.malloc.arena_max=2
expect_tunables '' $cache=0
for kept in $other ${cache}s=1 my.$cache=1; do expect_tunables $kept $kept:$cache=0; done
for own in $cache=1000000 $other:$cache=0x100000 $cache=1000000:$other; do expect_tunables $own $own; done
