// Usage: overflow thread|own BYTES
// A task with a stack of 64 KiB puts a short string in a local buffer of that size. Below its stack
// is another one.
#include "stackdepth.h"
#include "helpers.h"
#include <ucontext.h>

enum { stack_size = 65536, lower_size = 1 << 20 };

static size_t buffer_size;
static pthread_barrier_t both_announced;

__attribute__((noinline)) static void say(void) {
  char line[buffer_size];
  strcpy(line, "hello");
  __asm__ volatile("" : : "r"(line) : "memory");
}

static void *logger(void *unused) {
  stackdepth_thread("logger");
  pthread_barrier_wait(&both_announced);
  say();
  return unused;
}

static void *idle(void *unused) {
  stackdepth_thread("idle");
  pthread_barrier_wait(&both_announced);
  pause();
  return unused;
}

static pthread_t start(void *(*run)(void *), char *low, size_t size) {
  pthread_t thread;
  pthread_attr_t attributes;
  pthread_attr_init(&attributes);
  assert(pthread_attr_setstack(&attributes, low, size) == 0);
  assert(pthread_create(&thread, &attributes, run, NULL) == 0);
  return thread;
}

// The stacks have a guard page between them, as the C library's do.
static void run_thread(char *low, size_t page) {
  assert(mprotect(low - page, page, PROT_NONE) == 0);
  pthread_barrier_init(&both_announced, NULL, 2);
  start(idle, low - lower_size, lower_size - page);
  pthread_join(start(logger, low, stack_size), NULL);
}

static void run_own(char *low) {
  ucontext_t scheduler, task;
  stackdepth_task("logger", low, stack_size);
  getcontext(&task);
  task.uc_stack = (stack_t){.ss_sp = low, .ss_size = stack_size};
  task.uc_link = &scheduler;
  makecontext(&task, say, 0);
  swapcontext(&scheduler, &task);
}

int main(int argc, char **argv) {
  assert(argc == 3);
  buffer_size = atoi(argv[2]);
  char *memory = map_fresh(lower_size + stack_size, MAP_PRIVATE);
  if (is(argv[1], "thread")) run_thread(memory + lower_size, sysconf(_SC_PAGESIZE));
  else run_own(memory + lower_size);
  return 0;
}
