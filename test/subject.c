// Test builds that can't be put as a list of steps for test/steps.c. The first argument chooses one.
#include "stackdepth.h"
#include "helpers.h"
#include <signal.h>
#include <sys/wait.h>

static size_t page;

// Announces a stack of 16 pages that nothing runs on, so that its depth is exactly what's touched.
static char *new_stack(const char *name, int flags) {
  char *low = map_fresh(16 * page, flags);
  stackdepth_task(name, low, 16 * page);
  return low;
}

static void touch(volatile char *low, size_t pages_deep) { low[(16 - pages_deep) * page] = 1; }

static void pages(void) {
  touch(new_stack("three", MAP_PRIVATE), 3);
  touch(new_stack("all", MAP_PRIVATE), 16);
  new_stack("idle", MAP_PRIVATE);
  new_stack("populated", MAP_PRIVATE | MAP_POPULATE);
  new_stack("shared", MAP_SHARED);

  char *freed = new_stack("freed", MAP_PRIVATE), *lost = new_stack("lost", MAP_PRIVATE);
  touch(freed, 5);
  stackdepth_done(freed);
  munmap(freed, 16 * page);

  // This has room for huge pages, and asks for them.
  size_t size = 1 << 30;
  char *vast = map_fresh(size, MAP_PRIVATE | MAP_NORESERVE);
  madvise(vast, size, MADV_HUGEPAGE);
  stackdepth_task("vast", vast, size);
  vast[size - 1001 * page] = 1;

  munmap(lost, 16 * page);
}

// A stack in .data, or a section of its own, is a private mapping of a file, like this one.
// The task goes two pages deep, and reads the variables on each side of its stack.
static void in_file(void) {
  FILE *file = fopen("image", "w+");
  for (size_t at = 0; at < 18 * page; at++) fputc(1, file);
  fflush(file);
  char *image = mmap(NULL, 18 * page, PROT_READ | PROT_WRITE, MAP_PRIVATE, fileno(file), 0);
  assert(image != MAP_FAILED);
  stackdepth_task("data", image + page, 16 * page);
  touch(image + page, 2);
  for (size_t at = 0; at < 18 * page; at += 17 * page) (void)((volatile char *)image)[at];
}

static void *deep_thread(void *name) {
  stackdepth_thread(name);
  use_stack(1 << 20);
  return NULL;
}

static void *late_thread(void *main_thread) {
  pthread_join((pthread_t)main_thread, NULL);
  return deep_thread("late");
}

// The C library gives back an ended thread's pages. The last thread only starts after main's end.
static void threads(void) {
  pthread_t thread;
  pthread_attr_t attributes;
  pthread_attr_init(&attributes);
  pthread_attr_setstacksize(&attributes, 8 << 20);
  stackdepth_thread("main");
  use_stack(2 << 20);
  pthread_create(&thread, &attributes, deep_thread, "early");
  pthread_join(thread, NULL);
  pthread_create(&thread, &attributes, late_thread, (void *)pthread_self());
  pthread_exit(NULL);
}

// Three address spaces have a stack at the same address: a parent, its child, and the child's exec.
static void processes(char *program) {
  char *low = new_stack("parent", MAP_PRIVATE);
  if (fork() == 0) {
    stackdepth_task("child", low, 16 * page);
    execl(program, program, "pages", NULL);
  }

  wait(NULL);
  touch(low, 2);
}

static void signal_recorder(int number) {
  struct ucred recorder;
  socklen_t size = sizeof recorder;
  int fd = connect_to_recorder();
  assert(getsockopt(fd, SOL_SOCKET, SO_PEERCRED, &recorder, &size) == 0);
  close(fd);
  kill(recorder.pid, number);
}

static void *late_starter(void *unused) {
  stackdepth_thread("late");
  return unused;
}

// A thread announces its stack as the process calls exec. The recorder is paused until that's over.
static void restart(char *program) {
  touch(new_stack("before", MAP_PRIVATE), 2);
  stackdepth_exit();
  signal_recorder(SIGSTOP);
  usleep(100000);
  pthread_t thread;
  pthread_create(&thread, NULL, late_starter, NULL);
  sleep(1);
  execl(program, program, "restarted", NULL);
}

static void restarted(void) {
  signal_recorder(SIGCONT);
  touch(new_stack("after", MAP_PRIVATE), 3);
}

// Each pause leaves time for many samples.
static void crash(void) {
  char *trimmed = new_stack("trimmed", MAP_PRIVATE);
  touch(trimmed, 7);
  touch(new_stack("doomed", MAP_PRIVATE), 4);
  sleep(1);
  madvise(trimmed, 16 * page, MADV_DONTNEED);
  stackdepth_done(trimmed);
  raise(SIGKILL);
}

static void exit_at_signal(int number) { exit(number); }

// A control loop never ends by itself. This one leaves its process ID in the file pid.
static void endless(void (*on_term)(int)) {
  signal(SIGTERM, on_term);
  touch(new_stack("loop", MAP_PRIVATE), 6);
  FILE *file = fopen("pid", "w");
  fprintf(file, "%d\n", getpid());
  fclose(file);
  sleep(60);
  abort();
}

// Announces more of the main stack than it has room for, and then uses the memory that's in the way.
static void overreach(void) {
  char *high = (char *)((uintptr_t)__builtin_frame_address(0) / page * page), *low = high - (64 << 20);
  volatile char *other = mmap(low + page, page, PROT_READ | PROT_WRITE,
                              MAP_ANONYMOUS | MAP_PRIVATE | MAP_FIXED_NOREPLACE, -1, 0);
  assert(other == low + page);
  stackdepth_task("main", low, high - low);
  *other = 1;
}

static void *split_and_merge(void *low) {
  for (size_t at = 0;; at = (at + 1) % 16) {
    madvise((char *)low + at * page, page, MADV_DONTDUMP);
    madvise((char *)low + at * page, page, MADV_DODUMP);
  }
  return NULL;
}

// A stack's mapping is split and merged all the while, which the kernel's listing can trip over.
static void churn(void) {
  char *low = new_stack("steady", MAP_PRIVATE);
  touch(low, 3);
  pthread_t thread;
  pthread_create(&thread, NULL, split_and_merge, low);
  sleep(3);
}

// Sends these bytes as a client without the header might.
static void send_raw(const char *bytes) {
  int fd = connect_to_recorder();
  assert(write(fd, bytes, strlen(bytes)) == (ssize_t)strlen(bytes));
  shutdown(fd, SHUT_WR);
  char reply;
  recv(fd, &reply, 1, 0);
}

int main(int argc, char **argv) {
  assert(argc >= 2);
  page = sysconf(_SC_PAGESIZE);
  if (is(argv[1], "pages")) pages();
  if (is(argv[1], "in_file")) in_file();
  if (is(argv[1], "threads")) threads();
  if (is(argv[1], "processes")) processes(argv[0]);
  if (is(argv[1], "restart")) restart(argv[0]);
  if (is(argv[1], "restarted")) restarted();
  if (is(argv[1], "crash")) crash();
  if (is(argv[1], "endless")) endless(exit_at_signal);
  if (is(argv[1], "stubborn")) endless(SIG_IGN);
  if (is(argv[1], "overreach")) overreach();
  if (is(argv[1], "churn")) churn();
  if (is(argv[1], "raw")) send_raw(argv[2]);
  if (is(argv[1], "unmapped")) stackdepth_task("wild", (void *)page, page);
  return 0;
}
