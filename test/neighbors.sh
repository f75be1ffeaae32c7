#!/bin/sh
# Records stacks whose last page holds other memory too.
set -eu
. "$(dirname "$0")/common"
require_4k_pages
build subject test/subject.c

# expect_report SCENARIO STEPS...: the report needs attention, and is what's on standard input.
expect_report() {
  cat > expected
  scenario=$1
  shift
  expect_exit 0 "$PROGRAM" record -s "$scenario" -o run.json ./subject steps "$@"
  expect_exit 1 "$PROGRAM" report run.json
  diff expected out
}

# Four stacks lie side by side, and each task uses 2 KiB, in the last page of the stack above it.
expect_report array map \
  task 200 20200 t1ms task 20200 40200 t10ms task 40200 60200 t100ms task 60200 80200 diag \
  touch 18152 touch 38152 touch 58152 touch 78152 << 'END'
Host measurements in bytes. Page size: 4096. Margin: 25%.

TASK    STACK  DEEPEST  SCENARIO  MARGIN  SUGGESTED  STATUS
diag    20000   >=2376  array        594     >=4096  incomplete
t100ms  20000   >=2856  array        714     >=4096  incomplete
t10ms   20000   >=3336  array        834     >=8192  incomplete
t1ms    20000     3816  array        954       8192  ok

Total suggested: >=24576
Note: diag in array: its last page was touched, by the task or by memory that shares the page
Note: t100ms in array: its last page was touched, by the task or by memory that shares the page
Note: t10ms in array: its last page was touched, by the task or by memory that shares the page
END

expect_report edges \
  map task 0 16384 aligned touch 0 \
  map task 200 20200 deep touch 4096 touch 300 \
  map touch 100 task 200 20200 heap touch 20199 \
  map task 200 20200 near touch 8192 \
  map task 0 1024 tiny touch 2000 << 'END'
Host measurements in bytes. Page size: 4096. Margin: 25%.

TASK     STACK  DEEPEST  SCENARIO  MARGIN  SUGGESTED  STATUS
aligned  16384  >=16384  edges       4096    >=20480  incomplete, too small
deep     20000  >=16104  edges       4026    >=20480  incomplete, too small
heap     20000        -  -              -          -  unmeasurable
near     20000    12008  edges       3002      16384  ok
tiny      1024      >=0  edges          0     >=4096  incomplete

Total suggested: >=61440
Note: aligned in edges: it reached its last page, and may have overflowed
Note: deep in edges: its last page was touched, by the task or by memory that shares the page
Note: heap in edges: its last page was already present at the start
Note: tiny in edges: its last page was touched, by the task or by memory that shares the page
END
