// A library with the header, for test/host.c to load.
#include "stackdepth.h"

void plugin_announce(void) { stackdepth_thread("main"); }
