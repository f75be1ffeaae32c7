#!/bin/sh
# What a test build does to its environment has no bearing on its measurements.
set -eu
. "$(dirname "$0")/common"
require_4k_pages
build steps test/steps.c -ldl

record 0 ./steps run 100 clearenv run 200000
expect_sizes 'task 258048 1 w'

# Each of the header's messages is sent somewhere in these steps, apart from a library's.
steps='run 100 task own touch 2 ( touch 5 ) done run 200000 task last touch 7 stackdepth_exit'
follow ./steps $steps
expect_row w 204800 ok
expect_row own 20480 ok
expect_row last 28672 ok
mv table unchanged

for change in clearenv unsetenv setenv overwrite_env; do
  for next in 'run 100' 'task own' '(' 'touch 5' done 'run 200000' 'task last' stackdepth_exit; do
    changed="${steps%%"$next"*}$change $next${steps#*"$next"}"
    follow ./steps $changed
    diff unchanged table
  done

  follow ./steps task own $change touch 3
  expect_row own 12288 ok
done

# A library goes on reporting too, once it's loaded.
build plugin.so test/plugin.c -shared -fPIC
build bare_host test/host.c -ldl
follow ./bare_host load clearenv new_thread plugin_worker deep join plugin_task unload
expect_deep worker
expect_text table 'own in s: its library was unloaded'
