#!/bin/sh
# A note gives the reason that really happened.
set -eu
. "$(dirname "$0")/common"
require_4k_pages
build steps test/steps.c -ldl
build subject test/subject.c

expect_exit 0 "$PROGRAM" record -s boot -o run.json sh -c '
  ./steps map task twice touch_at 111072 task twice touch_at 91072 &&
  ./steps main touch_at 848576 task main intrude_at 65536'
expect_exit 1 "$PROGRAM" report run.json
diff - out << 'END'
Host measurements in bytes. Page size: 4096. Margin: 25%.

TASK     STACK   DEEPEST  SCENARIO  MARGIN  SUGGESTED  STATUS
main   1048576  >=200704  boot       50176   >=253952  incomplete
twice   131072   >=40960  boot       10240    >=53248  incomplete

Total suggested: >=307200
Note: main in boot: other memory appeared in its range before the task was done
Note: twice in boot: its range was announced again before the task was done
END

again='its range was announced again before the task was done'
intruded='other memory appeared in its range before the task was done'
protected='part of its range was made unwritable before the task was done'
released='its pages were given back before the task was done'

# expect_reason REASON STEPS...: it's t's only note, whether or not a fork has the recorder look early.
expect_reason() {
  reason=$1
  shift
  for ending in '' fork; do
    follow ./steps "$@" $ending
    [ "$(sed -n 's/^Note: t in s: //p' table)" = "$reason" ] || fail "expected only: $reason"
  done
}

# This stack has pages 4 to 27 of 32, and has been seen to reach page 20.
own='map task_range 16384 114688 t touch_at 81920 fork'
for range in '16384 114688' '0 131072' '0 16385' '114687 131072' '32768 65536'; do
  expect_reason "$again" $own task_range $range other
done

for at in 16384 49152 81920 110592; do
  expect_reason "$protected" $own protect_at $at
  expect_reason "$released" $own unmap_at $at
  expect_reason "$released" $own share_at $at
done

expect_reason "$released" $own protect_at 16384 unmap_at 81920
expect_reason "$released" $own discard_at 81920
expect_reason "$released" $own discard_at 81920 fork task_range 16384 114688 other
expect_reason 'it reached its last page, and may have overflowed' \
  map task t touch_at 0 fork task_range 0 65536 other

# The main stack has grown to 819200, and has room below that.
main='main task t touch_at 819200'
expect_reason "$again" $main task other
for at in 0 65536 811008; do
  expect_reason "$intruded" $main intrude_at $at
  expect_reason "$intruded" $main share_at $at
  expect_reason '' $main reserve_at $at
done

expect_reason "$intruded" $main share_at 815104
expect_reason "$intruded" $main reserve_at 69632 intrude_at 65536
for at in 823296 917504 1044480; do
  expect_reason "$protected" $main protect_at $at
  expect_reason "$released" $main unmap_at $at
done

# Nothing at all happens to these stacks.
record 0 --interval 100us ./subject churn
expect_row steady $((3 * page)) ok

build plugin.so test/plugin.c -shared -fPIC -DANNOUNCES_AT_LOAD
build bare_host test/host.c -ldl
build linked_host test/host.c -ldl -Wl,--no-as-needed ./plugin.so
for host in ./linked_host 'env LD_PRELOAD=./plugin.so ./bare_host'; do
  follow $host deep
  expect_deep main
done

for load in load load_apart; do
  follow ./bare_host $load unload
  expect_text table 'main in s: its library was unloaded'
done
