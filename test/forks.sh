#!/bin/sh
# A forked child's use of the stacks that it inherits.
set -eu
. "$(dirname "$0")/common"
build steps test/steps.c -ldl
build plugin.so test/plugin.c -shared -fPIC

follow_steps() { follow ./steps $1; }

for steps in '( deep )' '( ( deep ) )' '( deep ) ( )' '[ deep ] stackdepth_exit wait' \
  'load ( deep )' '( load ( deep ) )' 'deep system spawn fail_to_fork'; do
  follow_steps "thread main $steps"
  expect_deep main
done

for ending in _exit exec crash; do
  follow_steps "thread main logger task own ( touch 3 done deep $ending )"
  expect_status main incomplete
  expect_status logger ok
  expect_row own $((3 * page)) ok

  follow_steps "thread main ( deep stackdepth_exit $ending )"
  expect_deep main
done

# These children may have ended before they could say anything.
for steps in '( exec )' '[ deep ] kill' '[ deep ]'; do
  follow_steps "thread main $steps"
  expect_status main incomplete
done

# Only the thread that forks is in the child.
follow_steps 'thread main task own in_thread thread worker ( ( _exit ) )'
expect_status main ok
expect_status worker incomplete
expect_status own incomplete
follow_steps 'in_thread thread worker ( deep return )'
expect_deep worker

for steps in '( touch 10 )' '[ touch 10 ] done discard wait' '( touch 10 done touch 12 )'; do
  follow_steps "task own touch 2 $steps"
  expect_row own $((10 * page)) ok
  expect_text table "Total suggested: $((13 * page))"
done

follow_steps 'task own touch 2 done ( touch 10 _exit )'
expect_row own $((2 * page)) ok
follow_steps '[ touch 10 _exit ] task own touch 2 wait'
expect_row own $((2 * page)) ok

# The original announcement decides what's measurable.
follow_steps 'fill task own discard ( touch 3 )'
expect_row own - unmeasurable
follow_steps 'task own fill ( )'
expect_row own ">=$((16 * page))" 'incomplete, too small'
! grep -q 'at the start' table || fail 'the fork passed for the start'

# A child announces an inherited stack itself.
follow_steps 'thread main ( thread main deep )'
expect_deep 'main (x2)'
follow_steps 'task own touch 2 ( fill task own )'
expect_row 'own (x2)' ">=$((2 * page))" incomplete
follow_steps 'task own touch 2 ( touch 5 task other touch 10 )'
expect_row own $((5 * page)) ok
expect_row other $((10 * page)) ok
follow_steps "task own touch 2 ( task_range $((8 * page)) $((16 * page)) other touch 10 )"
expect_status own incomplete

record 0 --interval 1h --duration 2s ./steps thread main '(' deep pause ')'
expect_deep main
