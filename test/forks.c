// Follows its arguments. A child takes the steps between "(" and ")" and then calls exit, while its
// parent waits. One between "[" and "]" doesn't start until its parent gets to "wait".
#include "stackdepth.h"
#include <assert.h>
#include <signal.h>
#include <sys/mman.h>
#include <sys/wait.h>

static pid_t child;
static int gate[2];

__attribute__((noinline)) static void go_deep(void) {
  volatile char frame[500 * 1024];
  frame[0] = 1;
  (void)frame[0];
}

static int is(const char *word, const char *step) { return strcmp(word, step) == 0; }

static char **closing_bracket(char **word) {
  for (int open = 0;; word++) {
    open += is(*word, "(") + is(*word, "[") - is(*word, ")") - is(*word, "]");
    if (open == 0) return word;
  }
}

static void run_child(void) { assert(write(gate[1], "", 1) == 1 && waitpid(child, NULL, 0) == child); }

// Returns the word that this process goes on from.
static char **fork_at(char **word) {
  char byte;
  assert(pipe(gate) == 0 && (child = fork()) >= 0);
  if (child == 0) {
    assert(read(gate[0], &byte, 1) == 1);
    return word;
  }

  if (is(*word, "(")) run_child();
  return closing_bracket(word);
}

static void follow(char **word) {
  for (; *word != NULL; word++) {
    const char *step = *word;
    if (is(step, "(") || is(step, "[")) word = fork_at(word);
    else if (is(step, ")") || is(step, "]")) exit(0);
    else if (is(step, "wait")) run_child();
    else if (is(step, "thread")) stackdepth_thread(*++word);
    else if (is(step, "deep")) go_deep();
    else abort();
  }
}

int main(int argc, char **argv) {
  assert(argc > 1);
  follow(argv + 1);
  return 0;
}
