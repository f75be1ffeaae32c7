// A toy control unit with two threads, and a task on a stack of its own.
// Usage: ecu FRAMES LOG_KIB, the fragments in a bus message and the size of a log record.
#include "stackdepth.h"
#include <ucontext.h>

static int frames, log_kib;

static int reassemble(int frames_left) {
  volatile char fragment[1024];
  fragment[0] = 1;
  return (frames_left > 0 ? reassemble(frames_left - 1) : 0) + fragment[0];
}

static void *can_rx(void *unused) {
  stackdepth_thread("can_rx");
  reassemble(frames);
  return unused;
}

static void *logger(void *unused) {
  stackdepth_thread("logger");
  volatile char record[log_kib * 1024];
  for (size_t at = 0; at < sizeof record; at++) record[at] = ' ';
  return unused;
}

static void watchdog(void) { reassemble(2); }

// It's aligned to a page, so that no other variable shares its last one.
static char watchdog_stack[32 * 1024] __attribute__((aligned(4096)));

static void run_watchdog(void) {
  ucontext_t scheduler, task;
  stackdepth_task("watchdog", watchdog_stack, sizeof watchdog_stack);
  getcontext(&task);
  task.uc_stack = (stack_t){.ss_sp = watchdog_stack, .ss_size = sizeof watchdog_stack};
  task.uc_link = &scheduler;
  makecontext(&task, watchdog, 0);
  swapcontext(&scheduler, &task);
}

int main(int argc, char **argv) {
  if (argc != 3) return 2;
  frames = atoi(argv[1]);
  log_kib = atoi(argv[2]);

  pthread_attr_t attributes;
  pthread_attr_init(&attributes);
  pthread_attr_setstacksize(&attributes, 128 * 1024);
  pthread_t threads[2];
  pthread_create(&threads[0], &attributes, can_rx, NULL);
  pthread_create(&threads[1], &attributes, logger, NULL);
  run_watchdog();
  pthread_join(threads[0], NULL);
  pthread_join(threads[1], NULL);
  return 0;
}
