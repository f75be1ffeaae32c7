// A library with the header, for test/host.c to load.
#include "stackdepth.h"

void plugin_announce(void) { stackdepth_thread("main"); }

void plugin_worker(void) { stackdepth_thread("worker"); }

// Aborts if it has been called since the library's variables had their first values.
void plugin_expect_fresh(void) {
  static int calls;
  if (calls++ > 0) abort();
}
