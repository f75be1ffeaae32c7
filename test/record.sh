#!/bin/sh
# Records real programs, and checks what the real kernel's page tables say of them.
set -eu
. "$(dirname "$0")/common"
build subject test/subject.c

# Outside a recording, the header does nothing.
expect_exit 0 ./subject threads

record 0 ./subject pages
expect_row three $((3 * page)) ok
expect_row freed $((5 * page)) ok
expect_row vast $((1001 * page)) ok
expect_row all ">=$((16 * page))" 'incomplete, too small'
expect_row idle 0 'never ran'
expect_row lost '>=0' incomplete
expect_row populated - unmeasurable
expect_text table 'populated in s: its stack was already fully present at the start'
expect_row shared - unmeasurable

record 0 ./subject in_file
expect_row data $((2 * page)) ok

for limit in 8192 "$(ulimit -Hs)"; do
  record 0 sh -c "ulimit -Ss $limit && ./subject threads; exit"
  expect_between main $((2 << 20)) $(((2 << 20) + 4 * page))
  expect_between early $((1 << 20)) $(((1 << 20) + 4 * page))
  expect_between late $((1 << 20)) $(((1 << 20) + 4 * page))
done

record 0 ./subject processes
expect_row parent $((2 * page)) ok
expect_row child '>=0' incomplete
expect_row three $((3 * page)) ok

record 0 ./subject restart
expect_row before $((2 * page)) ok
expect_row late '>=0' incomplete
expect_row after $((3 * page)) ok

record 1 --interval 5ms ./subject crash
expect_row doomed ">=$((4 * page))" incomplete
expect_row trimmed ">=$((7 * page))" incomplete
expect_text table 'scenario s was killed by signal 9'
expect_text table 'doomed in s: the process ended before the task was done'
expect_text table 'trimmed in s: its pages were given back'

# The program keeps its streams, and a failed scenario is saved as one.
echo hello | record 1 sh -c './subject pages; cat; exit 3'
expect_text out hello
expect_text err 'sh exited with 3'
expect_text table 'scenario s exited with 3'

# Nothing is saved if the run can't be trusted.
expect_refusal "isn't all writable memory" save_run ./subject unmapped
expect_refusal "isn't all writable memory" save_run ./subject overreach
newline='
'
expect_refusal 'expected task LOW HIGH NAME' save_run ./subject raw "hello$newline"
expect_refusal 'without a newline' save_run ./subject raw exit
expect_refusal 'two lines' save_run ./subject raw "exit${newline}exit$newline"
expect_refusal 'without announcing a stack' save_run true
expect_refusal "can't start" save_run ./missing
expect_refusal 'no such file or folder' "$PROGRAM" record -s s -o nowhere/run.json touch started
[ ! -e started ] || fail 'the program ran though its result could not be saved'
