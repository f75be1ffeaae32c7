#!/bin/sh
# A task is measured until its process exits, wherever the header is, and whatever is unloaded.
set -eu
. "$(dirname "$0")/common"
build plugin.so test/plugin.c -shared -fPIC
build host test/host.c -DHAS_HEADER -ldl
build bare_host test/host.c -ldl
build linked_host test/host.c -ldl -Wl,--no-as-needed ./plugin.so

# expect_deep HOST STEPS...: the long interval leaves the depth to the last look.
expect_deep() {
  echo "$*"
  record 0 --interval 1h "$@"
  expect_between main $((200 << 10)) $(((200 << 10) + 4 * page))
}

for deep in deep deep_at_exit; do
  for host in host bare_host linked_host; do
    expect_deep ./$host $deep load plugin_announce
    expect_deep ./$host load plugin_announce $deep
  done

  expect_deep ./linked_host load plugin_announce unload $deep
  expect_deep ./host announce load unload $deep
  expect_deep ./host announce load unload load $deep
  expect_deep ./host load plugin_announce unload $deep
done

# With the header gone, nothing is left to report the exit.
record 0 --interval 1h ./bare_host load plugin_announce unload deep
grep -q '^main .* incomplete$' table || fail 'a measurement that was cut short passed for complete'

# A thread outlives the library that announced it, which really is unloaded.
steps='( load plugin_expect_fresh plugin_worker unload deep ) load plugin_expect_fresh'
expect_exit 0 ./bare_host $steps
record 0 --interval 1h ./bare_host $steps
expect_status worker incomplete
