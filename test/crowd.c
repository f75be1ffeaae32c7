// Many threads announce at once, while a timer interrupts them.
// Thread n, named tn, touches n % 16 + 1 pages of a stack of its own.
#include "stackdepth.h"
#include "helpers.h"
#include <signal.h>
#include <sys/time.h>

static pthread_barrier_t all_announced;

static void *member(void *argument) {
  size_t number = (size_t)argument, page = sysconf(_SC_PAGESIZE), size = 32 * page;
  char name[32];
  snprintf(name, sizeof name, "t%zu", number);
  char *low = map_fresh(size, MAP_PRIVATE);
  stackdepth_thread("member");
  stackdepth_task(name, low, size);
  pthread_barrier_wait(&all_announced);
  low[size - (number % 16 + 1) * page] = 1;
  stackdepth_done(low);
  munmap(low, size);
  return NULL;
}

static void tick(int number) { (void)number; }

int main(int argc, char **argv) {
  assert(argc == 2);
  size_t count = atoi(argv[1]);
  sigaction(SIGALRM, &(struct sigaction){.sa_handler = tick}, NULL);
  setitimer(ITIMER_REAL, &(struct itimerval){{0, 1000}, {0, 1000}}, NULL);
  pthread_barrier_init(&all_announced, NULL, count);

  pthread_t threads[count];
  for (size_t n = 0; n < count; n++) assert(pthread_create(&threads[n], NULL, member, (void *)n) == 0);

  // From here on, the ticks go to the threads that are talking to the recorder.
  sigset_t alarm;
  sigemptyset(&alarm);
  sigaddset(&alarm, SIGALRM);
  pthread_sigmask(SIG_BLOCK, &alarm, NULL);
  for (size_t n = 0; n < count; n++) pthread_join(threads[n], NULL);
  return 0;
}
