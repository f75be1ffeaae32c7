#!/bin/sh
# What's saved when a scenario fails, when it's refused, and when it's stopped.
set -eu
. "$(dirname "$0")/common"
require_4k_pages
build steps test/steps.c -ldl

expect_exit 1 "$PROGRAM" record -s boot -o run.json sh -c './steps \
  map task calm touch_at 121072 \
  map touch_at 111072 task guarded protect_at 0 \
  map share_at 126976 task mailbox touch_at 130972 \
  map touch_at 91072 task trimmed discard_at 90112 && exit 3'
expect_text err 'exited with 3'

# A recording that's refused leaves the earlier one in its place.
expect_exit 2 "$PROGRAM" record -s empty -o run.json ./steps map
expect_text err 'without announcing a stack'
expect_exit 1 "$PROGRAM" report run.json
diff - out << 'END'
Host measurements in bytes. Page size: 4096. Margin: 25%.

TASK      STACK  DEEPEST  SCENARIO  MARGIN  SUGGESTED  STATUS
calm     131072    12288  boot        3072      16384  ok
guarded  131072  >=20480  boot        5120    >=28672  incomplete
mailbox  131072        -  -              -          -  unmeasurable
trimmed  131072  >=40960  boot       10240    >=53248  incomplete

Total suggested: >=98304
Note: scenario boot exited with 3
Note: guarded in boot: part of its range was made unwritable before the task was done
Note: mailbox in boot: its stack is in shared memory, which hides swapped pages
Note: trimmed in boot: its pages were given back before the task was done
END

# A run that's stopped gets a last look, though no other has come due.
expect_exit 0 "$PROGRAM" record -s loop -o loop.json --duration 1s --interval 1h \
  ./steps map task control touch_at 81072 pause
expect_exit 0 "$PROGRAM" report loop.json
diff - out << 'END'
Host measurements in bytes. Page size: 4096. Margin: 25%.

TASK      STACK  DEEPEST  SCENARIO  MARGIN  SUGGESTED  STATUS
control  131072    53248  loop       13312      69632  ok

Total suggested: 69632
END
