// Runs a task in one child after another, and kills each child a system call later than the last.
// The last child gets to its end. Exits with 77 if it may not trace them.
#include "stackdepth.h"
#include "helpers.h"
#include <signal.h>
#include <sys/ptrace.h>
#include <sys/wait.h>

// The task goes three pages deep.
static void run_task(const char *name) {
  size_t page = sysconf(_SC_PAGESIZE);
  char *low = map_fresh(16 * page, MAP_PRIVATE);
  if (ptrace(PTRACE_TRACEME, 0, NULL, NULL) != 0) exit(77);
  raise(SIGSTOP);
  stackdepth_task(name, low, 16 * page);
  low[13 * page] = 1;
  stackdepth_done(low);
  exit(0);
}

int main(void) {
  for (int stops = 1;; stops++) {
    char name[32];
    snprintf(name, sizeof name, "t%03d", stops);
    pid_t child = fork();
    if (child == 0) run_task(name);

    int status;
    waitpid(child, &status, 0);
    for (int stop = 0; stop < stops && WIFSTOPPED(status); stop++) {
      assert(ptrace(PTRACE_SYSCALL, child, NULL, NULL) == 0);
      waitpid(child, &status, 0);
    }

    if (WIFEXITED(status)) return WEXITSTATUS(status);
    kill(child, SIGKILL);
    waitpid(child, NULL, 0);
  }
}
