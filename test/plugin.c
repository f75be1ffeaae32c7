// A library with the header, for test/host.c to load.
#include "stackdepth.h"
#include "helpers.h"

void plugin_announce(void) { stackdepth_thread("main"); }

void plugin_worker(void) { stackdepth_thread("worker"); }

#ifdef ANNOUNCES_AT_LOAD
__attribute__((constructor)) static void announce_at_load(void) { plugin_announce(); }
#endif

// Aborts if it has been called since the library's variables had their first values.
void plugin_expect_fresh(void) {
  static int calls;
  if (calls++ > 0) abort();
}

// This stack outlives the library.
void plugin_task(void) {
  size_t size = 16 * sysconf(_SC_PAGESIZE);
  char *low = map_fresh(size, MAP_PRIVATE);
  stackdepth_task("own", low, size);
  low[size - 1] = 1;
}

// A thread named helper, which the library ends as it's unloaded.
static pthread_t helper;
static pthread_barrier_t meeting;

static void *help(void *unused) {
  stackdepth_thread("helper");
  pthread_barrier_wait(&meeting);
  pthread_barrier_wait(&meeting);
  return unused;
}

static void end_helper(void) {
  pthread_barrier_wait(&meeting);
  pthread_join(helper, NULL);
}

void plugin_helper(void) {
  pthread_barrier_init(&meeting, NULL, 2);
  pthread_create(&helper, NULL, help, NULL);
  pthread_barrier_wait(&meeting);
  atexit(end_helper);
}
