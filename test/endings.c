// A thread named worker goes 200 KiB deep in one place, and ends.
// Usage: endings PLACE ENDING
#include "stackdepth.h"
#include "helpers.h"
#include <stdatomic.h>

static const char *place, *ending;
static pthread_key_t older_key, newer_key;
static atomic_int is_ready, is_canceled;

static int ends_by(const char *name) { return is(ending, name); }

// Each place in the thread's life calls this with its name.
static void reach(void *name) {
  if (is(place, name)) go_deep();
}

// Setting a key from a destructor brings another round of destructors.
static void destroy_newer(void *name) {
  reach(name);
  if (is(name, "newer_key")) pthread_setspecific(newer_key, "second_round");
}

__attribute__((noinline)) static void work(void) {
  reach("body");
  if (ends_by("async_cancel")) pthread_setcanceltype(PTHREAD_CANCEL_ASYNCHRONOUS, NULL);
  is_ready = 1;

  // These two reach no cancellation point of their own. The first returns with the request pending.
  while (ends_by("late_cancel") && !is_canceled) {}
  while (ends_by("async_cancel")) {}

  if (ends_by("pthread_exit")) pthread_exit(NULL);
  if (ends_by("exit")) exit(0);
  if (!ends_by("return") && !ends_by("late_cancel")) pause();
}

static void *worker(void *unused) {
  if (ends_by("early_cancel")) pthread_cancel(pthread_self());

  // Destructors run in the order of their keys, and the header's key is between these two.
  pthread_key_create(&older_key, reach);
  stackdepth_thread("worker");
  pthread_key_create(&newer_key, destroy_newer);
  pthread_setspecific(older_key, "older_key");
  pthread_setspecific(newer_key, "newer_key");

  pthread_cleanup_push(reach, "cleanup");
  work();
  pthread_cleanup_pop(1);
  return unused;
}

int main(int argc, char **argv) {
  assert(argc == 3);
  place = argv[1];
  ending = argv[2];

  pthread_t thread;
  assert(pthread_create(&thread, NULL, worker, NULL) == 0);
  while (!is_ready && !ends_by("early_cancel")) usleep(1000);
  if (ends_by("cancel") || ends_by("late_cancel") || ends_by("async_cancel")) pthread_cancel(thread);
  is_canceled = 1;
  if (!ends_by("main_returns")) pthread_join(thread, NULL);
  return 0;
}
