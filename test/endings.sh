#!/bin/sh
# A thread gets its whole depth, however it ends. The long interval leaves that to the last look.
set -eu
. "$(dirname "$0")/common"
build endings test/endings.c

record 0 --interval 1h ./endings late_cancel
expect_between worker $((200 << 10)) $(((200 << 10) + 4 * page))
