// Several threads fork at once, while each announces and ends one stack after another.
// Every child goes 10 pages deep in each stack that's open in its own copy of the memory, and prints
// that stack's name.
#include "stackdepth.h"
#include "helpers.h"
#include <stdatomic.h>
#include <sys/wait.h>

enum { thread_count = 4, stack_count = 800 };

static size_t page;
static char *memory;
static atomic_int is_open[stack_count], next_stack;

static char *low(int stack) { return memory + stack * 16 * page; }

static void run_child(void) {
  for (int stack = 0; stack < stack_count; stack++) {
    if (!is_open[stack]) continue;
    low(stack)[6 * page] = 1;
    dprintf(STDOUT_FILENO, "t%d\n", stack);
  }

  stackdepth_exit();
  _exit(0);
}

static void *run_tasks(void *unused) {
  for (int stack; (stack = next_stack++) < stack_count;) {
    char name[32];
    snprintf(name, sizeof name, "t%d", stack);
    stackdepth_task(name, low(stack), 16 * page);
    is_open[stack] = 1;
    low(stack)[14 * page] = 1;
    if (stack % 4 == 0) {
      pid_t child = fork();
      if (child == 0) run_child();
      assert(waitpid(child, NULL, 0) == child);
    }

    usleep(100);
    is_open[stack] = 0;
    stackdepth_done(low(stack));
  }

  return unused;
}

int main(void) {
  page = sysconf(_SC_PAGESIZE);
  memory = map_fresh(stack_count * 16 * page, MAP_PRIVATE);
  pthread_t threads[thread_count];
  for (int n = 0; n < thread_count; n++) assert(pthread_create(&threads[n], NULL, run_tasks, NULL) == 0);
  for (int n = 0; n < thread_count; n++) pthread_join(threads[n], NULL);
  return 0;
}
