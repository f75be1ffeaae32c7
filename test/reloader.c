// Unloads a library just as the threads that it announced are ending, again and again.
// Usage: reloader ROUNDS [fork]
#include <assert.h>
#include <dlfcn.h>
#include <pthread.h>
#include <stdlib.h>
#include <sys/wait.h>
#include <unistd.h>

enum { thread_count = 3 };

static void *plugin;
static pthread_barrier_t all_announced;

static void call(const char *name) { ((void (*)(void))dlsym(plugin, name))(); }

static void *worker(void *should_fork) {
  call("plugin_worker");
  pthread_barrier_wait(&all_announced);
  if (should_fork) {
    int status;
    pid_t child = fork();
    if (child == 0) _exit(0);
    assert(waitpid(child, &status, 0) == child && status == 0);
  }

  return NULL;
}

int main(int argc, char **argv) {
  assert(argc >= 2);
  for (int round = 0; round < atoi(argv[1]); round++) {
    assert((plugin = dlopen("./plugin.so", RTLD_LAZY)) != NULL);
    call("plugin_expect_fresh");

    pthread_t threads[thread_count];
    pthread_barrier_init(&all_announced, NULL, thread_count + 1);
    for (int n = 0; n < thread_count; n++) assert(pthread_create(&threads[n], NULL, worker, argv[2]) == 0);
    pthread_barrier_wait(&all_announced);
    if (round % 2 == 1) usleep(round % 50 * 10);
    assert(dlclose(plugin) == 0);
    for (int n = 0; n < thread_count; n++) pthread_join(threads[n], NULL);
    pthread_barrier_destroy(&all_announced);
  }

  return 0;
}
