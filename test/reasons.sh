#!/bin/sh
# A note gives the reason that really happened.
set -eu
. "$(dirname "$0")/common"
[ "$page" = 4096 ] || { echo 'these addresses are for pages of 4 KiB' > "$SKIP_FILE"; exit 0; }
build subject test/subject.c

expect_exit 0 "$PROGRAM" record -s boot -o run.json sh -c '
  ./subject steps map task 0 131072 twice touch 111072 task 0 131072 twice touch 91072 &&
  ./subject steps main touch 848576 task 0 1048576 main intrude 65536'
expect_exit 1 "$PROGRAM" report run.json
diff - out << 'END'
Host measurements in bytes. Page size: 4096. Margin: 25%.

TASK     STACK   DEEPEST  SCENARIO  MARGIN  SUGGESTED  STATUS
main   1048576  >=200704  boot       50176   >=253952  incomplete
twice   131072   >=40960  boot       10240    >=53248  incomplete

Total suggested: >=307200
Note: main in boot: other memory appeared in its range before the task was done
Note: twice in boot: its range was announced again before the task was done
END
