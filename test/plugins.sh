#!/bin/sh
# Records programs that have the header in a shared library.
set -eu
. "$(dirname "$0")/common"
build plugin.so test/plugin.c -shared -fPIC
build host test/host.c -ldl

record 0 --interval 1h ./host
expect_between main $((200 << 10)) $(((200 << 10) + 4 * page))
