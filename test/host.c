// Takes the steps that are about a library, which test/steps.c can't, since it always has the header.
// This has it only if it's built with -DHAS_HEADER. A step that begins with "plugin_" calls that
// function of test/plugin.c, and a new thread takes those between "new_thread" and "join".
#ifdef HAS_HEADER
#include "stackdepth.h"
#endif
#include "helpers.h"
#include <dlfcn.h>
#include <pthread.h>
#include <sys/wait.h>

static void go_deep_in_child(void) {
  if (fork() == 0) {
    go_deep();
    exit(0);
  }

  wait(NULL);
}

static void *plugin;

// Returns the word that it stopped at.
static void *follow(void *words) {
  char **word = words;
  for (; *word != NULL && !is(*word, "join"); word++) {
    const char *step = *word;
#ifdef HAS_HEADER
    if (is(step, "announce")) stackdepth_thread("main");
#endif
    if (is(step, "load")) assert((plugin = dlopen("./plugin.so", RTLD_NOW)) != NULL);
    if (is(step, "load_apart")) assert((plugin = dlmopen(LM_ID_NEWLM, "./plugin.so", RTLD_NOW)) != NULL);
    if (strncmp(step, "plugin_", 7) == 0) ((void (*)(void))dlsym(plugin, step))();
    if (is(step, "unload")) assert(dlclose(plugin) == 0);
    if (is(step, "clearenv")) clearenv();
    if (is(step, "deep")) go_deep();
    if (is(step, "deep_at_exit")) atexit(go_deep);
    if (is(step, "deep_in_child")) go_deep_in_child();
    if (is(step, "pthread_exit")) pthread_exit(word + 1);
    if (is(step, "new_thread")) {
      pthread_t thread;
      assert(pthread_create(&thread, NULL, follow, word + 1) == 0 && pthread_join(thread, &words) == 0);
      word = words;
    }
  }

  return word;
}

int main(int argc, char **argv) {
  assert(argc > 1);
  follow(argv + 1);
  return 0;
}
