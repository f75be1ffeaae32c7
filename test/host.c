// Follows its arguments, and starts a thread for those between "(" and ")".
// It has the header only if it's built with -DHAS_HEADER.
#ifdef HAS_HEADER
#include "stackdepth.h"
#endif
#include <assert.h>
#include <dlfcn.h>
#include <pthread.h>
#include <stdlib.h>
#include <string.h>
#include <sys/wait.h>
#include <unistd.h>

__attribute__((noinline)) static void go_deep(void) {
  volatile char frame[200 * 1024];
  frame[0] = 1;
  (void)frame[0];
}

static void go_deep_in_child(void) {
  if (fork() == 0) {
    go_deep();
    exit(0);
  }

  wait(NULL);
}

static void *plugin;

// Returns the word that it stopped at.
static void *follow(void *words) {
  char **word = words;
  for (; *word != NULL && strcmp(*word, ")") != 0; word++) {
    const char *step = *word;
#ifdef HAS_HEADER
    if (strcmp(step, "announce") == 0) stackdepth_thread("main");
#endif
    if (strcmp(step, "load") == 0) assert((plugin = dlopen("./plugin.so", RTLD_NOW)) != NULL);
    if (strncmp(step, "plugin_", 7) == 0) ((void (*)(void))dlsym(plugin, step))();
    if (strcmp(step, "unload") == 0) assert(dlclose(plugin) == 0);
    if (strcmp(step, "clearenv") == 0) clearenv();
    if (strcmp(step, "deep") == 0) go_deep();
    if (strcmp(step, "deep_at_exit") == 0) atexit(go_deep);
    if (strcmp(step, "deep_in_child") == 0) go_deep_in_child();
    if (strcmp(step, "pthread_exit") == 0) pthread_exit(word + 1);
    if (strcmp(step, "(") == 0) {
      pthread_t thread;
      assert(pthread_create(&thread, NULL, follow, word + 1) == 0 && pthread_join(thread, &words) == 0);
      word = words;
    }
  }

  return word;
}

int main(int argc, char **argv) {
  assert(argc > 1);
  follow(argv + 1);
  return 0;
}
