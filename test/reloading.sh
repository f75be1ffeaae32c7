#!/bin/sh
# A library can be unloaded while its threads end or fork, and more often than there are thread keys.
set -eu
. "$(dirname "$0")/common"
build plugin.so test/plugin.c -shared -fPIC
build reloader test/reloader.c -ldl

record 0 ./reloader 1100
record 0 ./reloader 50 fork
