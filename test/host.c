// Follows its arguments on the main thread. It has the header only if it's built with -DHAS_HEADER.
#ifdef HAS_HEADER
#include "stackdepth.h"
#endif
#include <assert.h>
#include <dlfcn.h>
#include <stdlib.h>
#include <string.h>

__attribute__((noinline)) static void go_deep(void) {
  volatile char frame[200 * 1024];
  frame[0] = 1;
  (void)frame[0];
}

int main(int argc, char **argv) {
  void *plugin = NULL;
  for (int at = 1; at < argc; at++) {
    const char *step = argv[at];
#ifdef HAS_HEADER
    if (strcmp(step, "announce") == 0) stackdepth_thread("main");
#endif
    if (strcmp(step, "load") == 0) assert((plugin = dlopen("./plugin.so", RTLD_NOW)) != NULL);
    if (strcmp(step, "plugin_announce") == 0) ((void (*)(void))dlsym(plugin, step))();
    if (strcmp(step, "unload") == 0) assert(dlclose(plugin) == 0);
    if (strcmp(step, "deep") == 0) go_deep();
    if (strcmp(step, "deep_at_exit") == 0) atexit(go_deep);
  }

  return 0;
}
