#!/bin/sh
# A task is measured until its process exits, wherever the header is, and whatever is unloaded.
set -eu
. "$(dirname "$0")/common"
build plugin.so test/plugin.c -shared -fPIC
build host test/host.c -DHAS_HEADER -ldl
build bare_host test/host.c -ldl
build linked_host test/host.c -ldl -Wl,--no-as-needed ./plugin.so

# expect_main_measured HOST STEPS...
expect_main_measured() {
  follow "$@"
  expect_deep main
}

for deep in deep deep_at_exit; do
  for host in host bare_host linked_host; do
    expect_main_measured ./$host $deep load plugin_announce
    expect_main_measured ./$host load plugin_announce $deep
  done

  expect_main_measured ./linked_host load plugin_announce unload $deep
  expect_main_measured ./host announce load unload $deep
  expect_main_measured ./host announce load unload load $deep
  expect_main_measured ./host load plugin_announce unload $deep
done

# With the header gone, nothing is left to report the exit.
follow ./bare_host load plugin_announce unload deep
grep -q '^main .* incomplete$' table || fail 'a measurement that was cut short passed for complete'

# A thread outlives the library that announced it, which really is unloaded.
steps='new_thread load plugin_expect_fresh plugin_worker unload deep join load plugin_expect_fresh'
expect_exit 0 ./bare_host $steps
follow ./bare_host $steps
expect_status worker incomplete

# expect_lost TASK HOST STEPS...
expect_lost() {
  task=$1
  shift
  follow "$@"
  expect_status "$task" incomplete
}

# Whatever reports the exit can't vouch for what happened while the library was gone.
for host in host bare_host; do
  for rest in 'deep join' 'deep join load' 'load deep join' 'deep pthread_exit join load'; do
    expect_lost worker ./$host new_thread load plugin_worker unload $rest
  done

  expect_main_measured ./$host load new_thread plugin_announce deep join unload
  record 0 ./$host load plugin_helper unload
  expect_status helper ok
done

expect_lost main ./bare_host load plugin_announce unload deep pthread_exit
expect_lost main ./bare_host load plugin_announce unload deep_in_child load
expect_lost own ./bare_host load plugin_task unload load

# The program's own header sees to a stack that no thread's end gives back.
expect_main_measured ./host load plugin_announce unload deep_in_child
record 0 ./host load plugin_task unload
expect_row own "$page" ok
