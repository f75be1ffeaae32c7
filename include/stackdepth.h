/* Announces a test build's stacks to `stackdepth record`. Outside a recording, these do nothing.
 * Build with -D_GNU_SOURCE -pthread.
 *
 *   stackdepth_thread("can_rx");             first thing in a thread, or in main
 *
 *   stackdepth_task("can_rx", stack, size);  before a task runs on a stack of your own
 *   stackdepth_done(stack);                  before you free or reuse that stack
 *
 * A thread is done when it ends, and every task is done when its process calls exit or returns
 * from main. Call stackdepth_exit() yourself before _exit or exec.
 *
 * A forked child inherits each open stack, apart from those of other threads. So it too has to call
 * stackdepth_exit() before _exit or exec.
 *
 * Before you unload a library that has this header, end the threads that it announced, and call
 * stackdepth_done for its other stacks. */
#ifndef STACKDEPTH_H
#define STACKDEPTH_H

#include <errno.h>
#include <inttypes.h>
#include <limits.h>
#include <pthread.h>
#include <stdio.h>
#include <stdlib.h>
#include <string.h>
#include <sys/prctl.h>
#include <sys/random.h>
#include <sys/socket.h>
#include <sys/un.h>
#include <unistd.h>

/* A program or a library has one such variable, however many of its files include this. */
#define STACKDEPTH_SHARED_ __attribute__((weak, visibility("hidden")))

/* Carrying on would leave a task out of the budget. */
static inline void stackdepth_require_(int is_ok, const char *message) {
  if (is_ok) return;
  fputs(message, stderr);
  abort();
}

static inline const char *stackdepth_socket_(void) { return getenv("STACKDEPTH_SOCKET"); }

/* Repeats a call that a signal interrupts, as a simulated timer tick does. */
#define STACKDEPTH_RETRY_(result, call) do { result = call; } while (result < 0 && errno == EINTR)

/* The line goes in one call, so that a process that ends meanwhile leaves all of it or none. */
static inline int stackdepth_write_line_(int fd, const char *message, const char *name) {
  struct iovec parts[] = {
      {(void *)message, strlen(message)}, {(void *)name, strlen(name)}, {(void *)"\n", 1}};
  struct msghdr line;
  memset(&line, 0, sizeof line);
  line.msg_iov = parts;
  line.msg_iovlen = 3;

  ssize_t sent;
  STACKDEPTH_RETRY_(sent, sendmsg(fd, &line, MSG_NOSIGNAL));
  return sent == (ssize_t)(parts[0].iov_len + parts[1].iov_len + 1);
}

/* Sends one line, and waits until the recorder has looked. */
static inline void stackdepth_send_(const char *message, const char *name) {
  const char *path = stackdepth_socket_();
  if (path == NULL) return;

  /* The socket calls are cancellation points, and a canceled thread's message would be lost. */
  int saved_errno = errno, cancel_state;
  pthread_setcancelstate(PTHREAD_CANCEL_DISABLE, &cancel_state);

  struct sockaddr_un address;
  memset(&address, 0, sizeof address);
  address.sun_family = AF_UNIX;
  memcpy(address.sun_path, path, strnlen(path, sizeof address.sun_path - 1));

  int fd = socket(AF_UNIX, SOCK_STREAM | SOCK_CLOEXEC, 0), connected;
  STACKDEPTH_RETRY_(connected, connect(fd, (struct sockaddr *)&address, sizeof address));
  char reply[3];
  ssize_t received = 0;
  if (connected == 0 && stackdepth_write_line_(fd, message, name)) {
    STACKDEPTH_RETRY_(received, recv(fd, reply, sizeof reply, 0));
  }
  stackdepth_require_(received > 0, "stackdepth: the recorder didn't answer\n");
  close(fd);
  pthread_setcancelstate(cancel_state, &cancel_state);
  errno = saved_errno;
}

static inline void stackdepth_exit(void) { stackdepth_send_("exit", ""); }

/* A destructor also runs when its library is unloaded, while the tasks go on. An atexit handler
 * tells the two apart: it runs before the destructors at exit, and after them in dlclose. */
static int stackdepth_is_exiting_;

static inline void stackdepth_note_exit_(void) { stackdepth_is_exiting_ = 1; }

__attribute__((constructor)) static inline void stackdepth_watch_exit_(void) {
  if (stackdepth_socket_() == NULL) return;
  stackdepth_require_(atexit(stackdepth_note_exit_) == 0, "stackdepth: out of memory\n");
}

__attribute__((destructor)) static inline void stackdepth_destruct_(void) {
  if (stackdepth_is_exiting_) stackdepth_exit();
}

/* This stands in for snprintf, which would add a kilobyte or two to the caller's depth. */
static inline void stackdepth_put_address_(char *digits, uint64_t address) {
  for (int at = 15; at >= 0; at--, address >>= 4) digits[at] = "0123456789abcdef"[address & 15];
}

/* The ticket ties a child to its fork, since its parent may have gone by the time that it speaks. */
static __thread uint64_t stackdepth_ticket_;
static __thread int stackdepth_errno_before_fork_;

static inline void stackdepth_before_fork_(void) {
  stackdepth_errno_before_fork_ = errno;
  stackdepth_require_(getentropy(&stackdepth_ticket_, sizeof stackdepth_ticket_) == 0,
                      "stackdepth: can't get a random number\n");
  stackdepth_ticket_ >>= 8; /* The recorder reads numbers of 56 bits. */

  char message[] = "forking ................ ................";
  stackdepth_put_address_(message + 8, stackdepth_ticket_);
  stackdepth_put_address_(message + 25, (uintptr_t)pthread_self());
  stackdepth_send_(message, "");
  errno = 0; /* Nothing else tells a handler that the fork has failed. */
}

static inline void stackdepth_in_parent_(void) {
  char message[] = "forked ................ ................";
  stackdepth_put_address_(message + 7, stackdepth_ticket_);
  stackdepth_put_address_(message + 24, (unsigned)errno);
  stackdepth_send_(message, "");
  if (errno == 0) errno = stackdepth_errno_before_fork_;
}

static inline void stackdepth_in_child_(void) {
  char message[] = "child ................";
  stackdepth_put_address_(message + 6, stackdepth_ticket_);
  stackdepth_send_(message, "");
  errno = stackdepth_errno_before_fork_;
}

static inline void stackdepth_add_fork_handlers_(void) {
  int error = pthread_atfork(stackdepth_before_fork_, stackdepth_in_parent_, stackdepth_in_child_);
  stackdepth_require_(error == 0, "stackdepth: out of memory\n");
}

STACKDEPTH_SHARED_ pthread_once_t stackdepth_forks_once_ = PTHREAD_ONCE_INIT;

/* This comes early, so that a child has its stacks before the program's own handlers run. */
__attribute__((constructor(101))) static inline void stackdepth_watch_forks_(void) {
  if (stackdepth_socket_() == NULL) return;
  pthread_once(&stackdepth_forks_once_, stackdepth_add_fork_handlers_);
}

/* `thread` is the thread whose own stack this is, or 0. */
static inline void stackdepth_announce_(const char *name, void *low, size_t size, uintptr_t thread) {
  if (stackdepth_socket_() == NULL) return;
  stackdepth_watch_forks_();

  /* A handler from a linked library's constructor would only run after the destructors. */
  static pthread_once_t once = PTHREAD_ONCE_INIT;
  pthread_once(&once, stackdepth_watch_exit_);

  /* With transparent huge pages, one touch can make megabytes present. */
  prctl(PR_SET_THP_DISABLE, 1UL, 0UL, 0UL, 0UL);

  char message[] = "stack ................ ................ ................ ";
  stackdepth_put_address_(message + 6, thread);
  stackdepth_put_address_(message + 23, (uintptr_t)low);
  stackdepth_put_address_(message + 40, (uintptr_t)low + size);
  stackdepth_send_(message, name);
}

static inline void stackdepth_task(const char *name, void *low, size_t size) {
  stackdepth_announce_(name, low, size, 0);
}

static inline void stackdepth_done(void *low) {
  char message[] = "done ................";
  stackdepth_put_address_(message + 5, (uintptr_t)low);
  stackdepth_send_(message, "");
}

/* A key's destructor runs before the C library gives an ended thread's pages back. */
static pthread_key_t stackdepth_key_;

/* The program's own destructors use the stack too, so this sets its key again to run after them.
 * It leaves the very last round to sanitizers, which forget the thread there. */
static inline void stackdepth_end_thread_(void *low) {
  static __thread int rounds;
  if (++rounds < PTHREAD_DESTRUCTOR_ITERATIONS - 1) pthread_setspecific(stackdepth_key_, low);
  else stackdepth_done(low);
}

static inline void stackdepth_create_key_(void) {
  stackdepth_require_(pthread_key_create(&stackdepth_key_, stackdepth_end_thread_) == 0,
                      "stackdepth: no thread key is left\n");
}

static inline void stackdepth_thread(const char *name) {
  if (stackdepth_socket_() == NULL) return;

  static pthread_once_t once = PTHREAD_ONCE_INIT;
  pthread_attr_t attributes;
  void *low;
  size_t size;
  stackdepth_require_(pthread_getattr_np(pthread_self(), &attributes) == 0 &&
                          pthread_attr_getstack(&attributes, &low, &size) == 0,
                      "stackdepth: can't find this thread's stack\n");
  pthread_attr_destroy(&attributes);

  /* After `ulimit -s unlimited`, main's range takes in the terabytes that the heap grows into. */
  const size_t max_main_size = (size_t)1 << 30;
  if (gettid() == getpid() && size > max_main_size) {
    low = (char *)low + (size - max_main_size);
    size = max_main_size;
  }

  pthread_once(&once, stackdepth_create_key_);
  stackdepth_require_(pthread_setspecific(stackdepth_key_, low) == 0, "stackdepth: out of memory\n");
  stackdepth_announce_(name, low, size, (uintptr_t)pthread_self());
}

#endif
