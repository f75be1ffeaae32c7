#!/bin/sh
# A thread's row has its own stack and its own depth, whatever ran before it.
set -eu
. "$(dirname "$0")/common"
[ "$page" = 4096 ] || { echo 'these depths are for pages of 4 KiB' > "$SKIP_FILE"; exit 0; }
build reuse test/reuse.c -Wl,-z,now
unset GLIBC_TUNABLES

expect_exit 0 "$PROGRAM" record -s boot -o run.json ./reuse init 256 20 control 64 56 blink 256 16
expect_exit 1 "$PROGRAM" report run.json
diff - out << 'END'
Host measurements in bytes. Page size: 4096. Margin: 25%.

TASK      STACK  DEEPEST  SCENARIO  MARGIN  SUGGESTED  STATUS
blink    262144    16384  boot        4096      20480  ok
control   65536    57344  boot       14336      73728  too small
init     262144    20480  boot        5120      28672  ok

Total suggested: 122880
END
