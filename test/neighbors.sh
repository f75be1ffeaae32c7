#!/bin/sh
# Records stacks whose last page holds other memory too.
set -eu
. "$(dirname "$0")/common"
require_4k_pages
build steps test/steps.c -ldl

# expect_report SCENARIO STEPS...: the report needs attention, and is what's on standard input.
expect_report() {
  cat > expected
  scenario=$1
  shift
  expect_exit 0 "$PROGRAM" record -s "$scenario" -o run.json ./steps "$@"
  expect_exit 1 "$PROGRAM" report run.json
  diff expected out
}

# Four stacks lie side by side, and each task uses 2 KiB, in the last page of the stack above it.
expect_report array map \
  task_range 200 20200 t1ms task_range 20200 40200 t10ms \
  task_range 40200 60200 t100ms task_range 60200 80200 diag \
  touch_at 18152 touch_at 38152 touch_at 58152 touch_at 78152 << 'END'
Host measurements in bytes. Page size: 4096. Margin: 25%.

TASK    STACK  DEEPEST  SCENARIO  MARGIN  SUGGESTED  STATUS
diag    20000   >=2376  array        594     >=4096  incomplete
t100ms  20000   >=2856  array        714     >=4096  incomplete
t10ms   20000   >=3336  array        834     >=8192  incomplete
t1ms    20000     3816  array        954       8192  ok

Total suggested: >=24576
Note: diag in array: its last page was touched, by the task or by memory that shares the page
Note: t100ms in array: its last page was touched, by the task or by memory that shares the page
Note: t10ms in array: its last page was touched, by the task or by memory that shares the page
END

expect_report edges \
  map task_range 0 16384 aligned touch_at 0 \
  map task_range 200 20200 deep touch_at 4096 touch_at 300 \
  map touch_at 100 task_range 200 20200 heap touch_at 20199 \
  map task_range 200 20200 near touch_at 8192 \
  map task_range 0 1024 tiny touch_at 2000 << 'END'
Host measurements in bytes. Page size: 4096. Margin: 25%.

TASK     STACK  DEEPEST  SCENARIO  MARGIN  SUGGESTED  STATUS
aligned  16384  >=16384  edges       4096    >=20480  incomplete, too small
deep     20000  >=16104  edges       4026    >=20480  incomplete, too small
heap     20000        -  -              -          -  unmeasurable
near     20000    12008  edges       3002      16384  ok
tiny      1024      >=0  edges          0     >=4096  incomplete

Total suggested: >=61440
Note: aligned in edges: it reached its last page, and may have overflowed
Note: deep in edges: its last page was touched, by the task or by memory that shares the page
Note: heap in edges: its last page was already present at the start
Note: tiny in edges: its last page was touched, by the task or by memory that shares the page
END
