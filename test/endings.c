// A thread named worker goes 200 KiB deep, and ends.
// Usage: endings ENDING
#include "stackdepth.h"
#include <assert.h>
#include <stdatomic.h>

static const char *ending;
static atomic_int is_ready, is_canceled;

__attribute__((noinline)) static void go_deep(void) {
  volatile char frame[200 * 1024];
  frame[0] = 1;
  (void)frame[0];
}

static int ends_by(const char *name) { return strcmp(ending, name) == 0; }

static void *worker(void *unused) {
  if (ends_by("early_cancel")) pthread_cancel(pthread_self());
  stackdepth_thread("worker");
  go_deep();
  if (ends_by("async_cancel")) pthread_setcanceltype(PTHREAD_CANCEL_ASYNCHRONOUS, NULL);
  is_ready = 1;

  // These two reach no cancellation point of their own. The first returns with the request pending.
  while (ends_by("late_cancel") && !is_canceled) {}
  while (ends_by("async_cancel")) {}

  if (ends_by("pthread_exit")) pthread_exit(NULL);
  if (ends_by("exit")) exit(0);
  if (!ends_by("return") && !ends_by("late_cancel")) pause();
  return unused;
}

int main(int argc, char **argv) {
  assert(argc == 2);
  ending = argv[1];

  pthread_t thread;
  assert(pthread_create(&thread, NULL, worker, NULL) == 0);
  while (!is_ready && !ends_by("early_cancel")) usleep(1000);
  if (ends_by("cancel") || ends_by("late_cancel") || ends_by("async_cancel")) pthread_cancel(thread);
  is_canceled = 1;
  if (!ends_by("main_returns")) pthread_join(thread, NULL);
  return 0;
}
