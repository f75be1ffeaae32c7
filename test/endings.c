// A thread named worker goes 200 KiB deep, and ends.
// Usage: endings ENDING
#include "stackdepth.h"
#include <assert.h>
#include <stdatomic.h>

static const char *ending;
static atomic_int is_ready, is_canceled;

__attribute__((noinline)) static void go_deep(void) {
  volatile char frame[200 * 1024];
  frame[0] = 1;
  (void)frame[0];
}

static int ends_by(const char *name) { return strcmp(ending, name) == 0; }

static void *worker(void *unused) {
  stackdepth_thread("worker");
  go_deep();
  is_ready = 1;

  // It never reaches a cancellation point of its own, so it returns with the request pending.
  if (ends_by("late_cancel")) while (!is_canceled) {}
  return unused;
}

int main(int argc, char **argv) {
  assert(argc == 2);
  ending = argv[1];

  pthread_t thread;
  assert(pthread_create(&thread, NULL, worker, NULL) == 0);
  while (!is_ready) usleep(1000);
  if (strstr(ending, "cancel") != NULL) pthread_cancel(thread);
  is_canceled = 1;
  pthread_join(thread, NULL);
  return 0;
}
