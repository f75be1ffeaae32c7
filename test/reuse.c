// Arguments come in threes: NAME STACK_KIB DEPTH_KIB. Each thread is joined before the next starts.
#include "stackdepth.h"
#include <assert.h>

static void *task(void *argument) {
  char **job = argument;
  pthread_attr_t attributes;
  void *low;
  size_t size;
  stackdepth_thread(job[0]);
  assert(pthread_getattr_np(pthread_self(), &attributes) == 0);
  assert(pthread_attr_getstack(&attributes, &low, &size) == 0);
  ((volatile char *)low)[size - atoi(job[2]) * 1024] = 1;
  return NULL;
}

int main(int argc, char **argv) {
  for (int at = 1; at + 2 < argc; at += 3) {
    pthread_attr_t attributes;
    pthread_t thread;
    pthread_attr_init(&attributes);
    assert(pthread_attr_setstacksize(&attributes, atoi(argv[at + 1]) * 1024) == 0);
    assert(pthread_create(&thread, &attributes, task, argv + at) == 0);
    pthread_join(thread, NULL);
  }

  return 0;
}
