// The main thread loads and unloads ./plugin.so, and then goes 200 KiB deep.
#include "stackdepth.h"
#include <assert.h>
#include <dlfcn.h>

__attribute__((noinline)) static void go_deep(void) {
  volatile char frame[200 * 1024];
  frame[0] = 1;
  (void)frame[0];
}

int main(void) {
  stackdepth_thread("main");
  void *plugin = dlopen("./plugin.so", RTLD_NOW);
  assert(plugin != NULL);
  dlclose(plugin);
  go_deep();
  return 0;
}
