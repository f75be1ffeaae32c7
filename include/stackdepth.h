/* Announces a test build's stacks to `stackdepth record`. Outside a recording, it does nothing.
 * Build with -D_GNU_SOURCE -pthread -fstack-clash-protection. Without the last, a large frame can
 * step over the end of its stack unseen, and the task passes as ok with a size that's too small.
 *
 * You may clear the environment, but a program or a library that starts without STACKDEPTH_SOCKET
 * in it isn't heard.
 *
 * Before you unload a library that has this header, end the threads that it announced, and call
 * stackdepth_done for its other stacks. Otherwise their depths may only be lower bounds. */
#ifndef STACKDEPTH_H
#define STACKDEPTH_H

#include <errno.h>
#include <inttypes.h>
#include <limits.h>
#include <link.h>
#include <pthread.h>
#include <stdio.h>
#include <stdlib.h>
#include <string.h>
#include <sys/auxv.h>
#include <sys/mman.h>
#include <sys/prctl.h>
#include <sys/socket.h>
#include <sys/un.h>
#include <unistd.h>

/* Call this first thing in a thread, or in main. The task is done when its thread ends. */
static inline void stackdepth_thread(const char *name);

/* Call this before a task runs on a stack of your own, whose lowest address is `low`. */
static inline void stackdepth_task(const char *name, void *low, size_t size);

/* Call this before you free or reuse that stack. */
static inline void stackdepth_done(void *low);

/* Every task is done when its process calls exit or returns from main. Call this yourself before
 * _exit or exec. So must a forked child, which inherits each open stack but those of other threads. */
static inline void stackdepth_exit(void);

/* That's all that a test build needs. Every name below that ends in _ is private, and the four calls
 * are defined at the end. This code runs on the stacks that it measures, so its frames are kept small. */

/* ---- What the sections share ---- */

/* A module is a program or a library. Each has one of these, however many of its files include
 * this header. */
struct stackdepth_module_ {
  pthread_once_t address_once, start_once, keys_once;
  struct sockaddr_un address;
  int has_address;
  int is_program;
  int is_linked;          /* It came with the program, so it's never unloaded. */
  int has_program_header; /* The program has this header too. */
  int is_unloaded;        /* It's a library whose last destructor has begun, for either reason. */
  int forks_under_way, fork_senders;
  pthread_key_t lock_key, end_key, unlock_key;
  pthread_rwlock_t *ending_lock;
};

extern struct stackdepth_module_ stackdepth_self_ __attribute__((weak, visibility("hidden")));
struct stackdepth_module_ stackdepth_self_;

/* Carrying on would leave a task out of the budget. */
static inline void stackdepth_require_(int is_ok, const char *message) {
  if (is_ok) return;
  fputs(message, stderr);
  abort();
}

/* ---- Sending a message ---- */

static inline void stackdepth_copy_address_(void) {
  struct stackdepth_module_ *self = &stackdepth_self_;
  const char *path = getenv("STACKDEPTH_SOCKET");
  if (path == NULL) return;
  self->address.sun_family = AF_UNIX;
  memcpy(self->address.sun_path, path, strnlen(path, sizeof self->address.sun_path - 1));
  __atomic_store_n(&self->has_address, 1, __ATOMIC_SEQ_CST);
}

/* A constructor calls this, so the recorder's address is kept whatever becomes of the environment. */
static inline int stackdepth_is_recorded_(void) {
  struct stackdepth_module_ *self = &stackdepth_self_;
  if (!__atomic_load_n(&self->has_address, __ATOMIC_SEQ_CST) && getenv("STACKDEPTH_SOCKET") != NULL) {
    pthread_once(&self->address_once, stackdepth_copy_address_);
  }
  return __atomic_load_n(&self->has_address, __ATOMIC_SEQ_CST);
}

/* Repeats a call that a signal interrupts, as a simulated timer tick does. */
#define STACKDEPTH_RETRY_(result, call) do { result = call; } while (result < 0 && errno == EINTR)

/* The line goes in one call, so that a process that ends meanwhile leaves all of it or none. */
static inline int stackdepth_write_line_(int fd, const char *message, const char *name) {
  struct iovec parts[] = {
      {(void *)message, strlen(message)}, {(void *)name, strlen(name)}, {(void *)"\n", 1}};
  struct msghdr line;
  memset(&line, 0, sizeof line);
  line.msg_iov = parts;
  line.msg_iovlen = 3;

  ssize_t sent;
  STACKDEPTH_RETRY_(sent, sendmsg(fd, &line, MSG_NOSIGNAL));
  return sent == (ssize_t)(parts[0].iov_len + parts[1].iov_len + 1);
}

/* Sends one line, and waits until the recorder has looked. */
static inline void stackdepth_send_(const char *message, const char *name) {
  if (!stackdepth_is_recorded_()) return;

  /* The socket calls are cancellation points, and a canceled thread's message would be lost. */
  int saved_errno = errno, cancel_state;
  pthread_setcancelstate(PTHREAD_CANCEL_DISABLE, &cancel_state);

  const struct sockaddr_un *address = &stackdepth_self_.address;
  int fd = socket(AF_UNIX, SOCK_STREAM | SOCK_CLOEXEC, 0), connected;
  STACKDEPTH_RETRY_(connected, connect(fd, (const struct sockaddr *)address, sizeof *address));
  char reply[3];
  ssize_t received = 0;
  if (connected == 0 && stackdepth_write_line_(fd, message, name)) {
    STACKDEPTH_RETRY_(received, recv(fd, reply, sizeof reply, 0));
  }
  stackdepth_require_(received > 0, "stackdepth: the recorder didn't answer\n");
  close(fd);
  pthread_setcancelstate(cancel_state, &cancel_state);
  errno = saved_errno;
}

/* A message is a word, and then a blank for each of its numbers, which src/protocol.stet explains. */
#define STACKDEPTH_BLANK_ " ................"

/* Fills one blank, counting from 0, of a message that begins with `word`. Each sizeof counts a
 * string's final zero, which for the word stands for the first blank's space. */
#define STACKDEPTH_FILL_(message, word, blank, number) \
  stackdepth_put_hex_(message + sizeof word + blank * (sizeof STACKDEPTH_BLANK_ - 1), number)

/* This stands in for snprintf, which would add a kilobyte or two to the caller's depth. */
static inline void stackdepth_put_hex_(char *digits, uint64_t number) {
  for (int at = 15; at >= 0; at--, number >>= 4) digits[at] = "0123456789abcdef"[number & 15];
}

/* ---- Reporting a thread's end ---- */

static inline void stackdepth_reset_lock_(void) {
  const pthread_rwlock_t unlocked = PTHREAD_RWLOCK_WRITER_NONRECURSIVE_INITIALIZER_NP;
  if (stackdepth_self_.ending_lock != NULL) *stackdepth_self_.ending_lock = unlocked;
}

/* A key's destructor runs before the C library gives an ended thread's pages back. */
static inline void stackdepth_watch_thread_(void *low) {
  struct stackdepth_module_ *self = &stackdepth_self_;
  stackdepth_require_(pthread_setspecific(self->lock_key, self->ending_lock) != ENOMEM &&
                          pthread_setspecific(self->end_key, low) != ENOMEM,
                      "stackdepth: out of memory\n");
}

/* The program's own destructors use the stack too, so this sets its key again to run after them.
 * It leaves the very last round to sanitizers, which forget the thread there. */
static inline void stackdepth_end_thread_(void *low) {
  static __thread int rounds;
  if (++rounds < PTHREAD_DESTRUCTOR_ITERATIONS - 1) stackdepth_watch_thread_(low);
  else stackdepth_done(low);
  pthread_setspecific(stackdepth_self_.unlock_key, stackdepth_self_.ending_lock);
}

/* end_key goes first, so that its destructor never runs without the lock. */
static inline void stackdepth_delete_keys_(void) {
  pthread_key_delete(stackdepth_self_.end_key);
  pthread_key_delete(stackdepth_self_.lock_key);
  pthread_key_delete(stackdepth_self_.unlock_key);
}

#define STACKDEPTH_CREATE_KEY_(key, destructor)                                                \
  stackdepth_require_(pthread_key_create(key, (void (*)(void *))(void (*)(void))destructor) == 0, \
                      "stackdepth: no thread key is left\n")

/* A library mustn't go while a thread is in its stackdepth_end_thread_, and that function can't guard
 * its own first and last instructions. So the keys on each side of it have the C library take and
 * release a lock. That's never freed, since a thread may still be waiting for it. */
static inline void stackdepth_create_keys_(void) {
  struct stackdepth_module_ *self = &stackdepth_self_;
  void *lock =
      mmap(NULL, sizeof(pthread_rwlock_t), PROT_READ | PROT_WRITE, MAP_PRIVATE | MAP_ANONYMOUS, -1, 0);
  stackdepth_require_(lock != MAP_FAILED, "stackdepth: out of memory\n");
  self->ending_lock = (pthread_rwlock_t *)lock;
  stackdepth_reset_lock_();

  /* Destructors run in the order of their keys, which rise unless another thread is deleting one. */
  for (;; stackdepth_delete_keys_()) {
    STACKDEPTH_CREATE_KEY_(&self->lock_key, pthread_rwlock_rdlock);
    STACKDEPTH_CREATE_KEY_(&self->end_key, stackdepth_end_thread_);
    STACKDEPTH_CREATE_KEY_(&self->unlock_key, pthread_rwlock_unlock);
    if (self->lock_key < self->end_key && self->end_key < self->unlock_key) return;
  }
}

/* Waits up to 10 s for the threads that are in stackdepth_end_thread_, and lets no more enter it. */
static inline void stackdepth_stop_watching_threads_(void) {
  if (stackdepth_self_.ending_lock == NULL) return;
  struct timespec deadline = {time(NULL) + 10, 0};
  int has_lock = pthread_rwlock_timedwrlock(stackdepth_self_.ending_lock, &deadline) == 0;
  stackdepth_delete_keys_();
  if (has_lock) pthread_rwlock_unlock(stackdepth_self_.ending_lock);
}

/* ---- Reporting a fork ---- */

/* The ticket ties a child to its fork, since its parent may have gone by the time that it speaks. */
static __thread uint64_t stackdepth_ticket_;
static __thread int stackdepth_errno_before_fork_;

static inline void stackdepth_send_about_fork_(const char *message) {
  __atomic_add_fetch(&stackdepth_self_.fork_senders, 1, __ATOMIC_SEQ_CST);
  stackdepth_send_(message, "");
  __atomic_sub_fetch(&stackdepth_self_.fork_senders, 1, __ATOMIC_SEQ_CST);
}

static inline void stackdepth_before_fork_(void) {
  __atomic_add_fetch(&stackdepth_self_.forks_under_way, 1, __ATOMIC_SEQ_CST);
  stackdepth_errno_before_fork_ = errno;
  stackdepth_require_(getentropy(&stackdepth_ticket_, sizeof stackdepth_ticket_) == 0,
                      "stackdepth: can't get a random number\n");
  stackdepth_ticket_ >>= 8; /* The recorder reads numbers of 56 bits. */

  char message[] = "forking" STACKDEPTH_BLANK_ STACKDEPTH_BLANK_;
  STACKDEPTH_FILL_(message, "forking", 0, stackdepth_ticket_);
  STACKDEPTH_FILL_(message, "forking", 1, (uintptr_t)pthread_self());
  stackdepth_send_about_fork_(message);
  errno = 0; /* Nothing else tells a handler that the fork has failed. */
}

static inline void stackdepth_in_parent_(void) {
  char message[] = "forked" STACKDEPTH_BLANK_ STACKDEPTH_BLANK_;
  STACKDEPTH_FILL_(message, "forked", 0, stackdepth_ticket_);
  STACKDEPTH_FILL_(message, "forked", 1, (unsigned)errno);
  stackdepth_send_about_fork_(message);
  if (errno == 0) errno = stackdepth_errno_before_fork_;
  __atomic_sub_fetch(&stackdepth_self_.forks_under_way, 1, __ATOMIC_SEQ_CST);
}

static inline void stackdepth_in_child_(void) {
  /* The other threads that were forking or ending aren't in the child. */
  stackdepth_self_.forks_under_way = stackdepth_self_.fork_senders = 0;
  stackdepth_reset_lock_();

  char message[] = "child" STACKDEPTH_BLANK_;
  STACKDEPTH_FILL_(message, "child", 0, stackdepth_ticket_);
  stackdepth_send_(message, "");
  errno = stackdepth_errno_before_fork_;
}

/* Waits up to 10 s for the threads that are in these handlers, once the C library has dropped them. A
 * fork that has been quiet for a while has lost its second handler, and will never report its end. */
static inline void stackdepth_wait_for_forks_(void) {
  for (int ms = 0, quiet_ms = 0; ms < 10000 && quiet_ms < 100; ms++, quiet_ms++) {
    if (__atomic_load_n(&stackdepth_self_.forks_under_way, __ATOMIC_SEQ_CST) == 0) break;
    if (__atomic_load_n(&stackdepth_self_.fork_senders, __ATOMIC_SEQ_CST) > 0) quiet_ms = 0;
    usleep(1000);
  }
}

/* ---- Starting up ---- */

/* This note lets a library see that the program itself has the header. */
__asm__(".pushsection .note.stackdepth, \"a\", %note\n"
        ".balign 4\n.long 11, 0, 0\n.asciz \"stackdepth\"\n.balign 4\n"
        ".popsection");

/* Whether this copy of the header is in that module. */
static inline int stackdepth_is_in_(const struct dl_phdr_info *module) {
  for (int at = 0; at < module->dlpi_phnum; at++) {
    const ElfW(Phdr) *segment = &module->dlpi_phdr[at];
    uintptr_t start = module->dlpi_addr + segment->p_vaddr;
    if (segment->p_type == PT_LOAD && (uintptr_t)&stackdepth_self_ - start < segment->p_memsz) return 1;
  }
  return 0;
}

/* The program is the first module that dl_iterate_phdr visits, and the only one without a name. But
 * a library from dlmopen sees only the modules that were loaded with it, and then this returns -1. */
static inline int stackdepth_inspect_program_(struct dl_phdr_info *first, size_t size, void *unused) {
  (void)size, (void)unused;
  if (first->dlpi_name[0] != '\0') return -1;
  stackdepth_self_.is_program = stackdepth_is_in_(first);
  for (int at = 0; at < first->dlpi_phnum; at++) {
    const ElfW(Phdr) *segment = &first->dlpi_phdr[at];
    uintptr_t start = first->dlpi_addr + segment->p_vaddr;
    if (segment->p_type == PT_NOTE && memmem((void *)start, segment->p_memsz, "stackdepth", 11)) {
      stackdepth_self_.has_program_header = 1;
    }
  }
  return 1;
}

/* The modules from the program up to the dynamic linker came with the program, and are never
 * unloaded. A library that's preloaded or linked to the program is among them. */
static inline int stackdepth_inspect_module_(struct dl_phdr_info *module, size_t size, void *unused) {
  (void)size, (void)unused;
  uintptr_t linker = getauxval(AT_BASE);
  if (linker == 0 || module->dlpi_addr == linker) return 1;
  return stackdepth_self_.is_linked = stackdepth_is_in_(module);
}

static inline void stackdepth_start_once_(void) {
  if (dl_iterate_phdr(stackdepth_inspect_program_, NULL) > 0) {
    dl_iterate_phdr(stackdepth_inspect_module_, NULL);
  }

  int error = pthread_atfork(stackdepth_before_fork_, stackdepth_in_parent_, stackdepth_in_child_);
  stackdepth_require_(error == 0, "stackdepth: out of memory\n");
}

/* This comes early, so that a child has its stacks before the program's own fork handlers run. */
__attribute__((constructor(101))) static inline void stackdepth_start_(void) {
  if (!stackdepth_is_recorded_()) return;
  pthread_once(&stackdepth_self_.start_once, stackdepth_start_once_);
}

/* ---- Telling an exit from an unloading ---- */

/* A module's destructors run at the exit, which ends every task. They also run in dlclose, while the
 * tasks go on. Two things tell which it is:
 *
 * 1. An atexit handler runs before the destructors at the exit, but after them in dlclose. So a
 *    destructor that finds that the handler has run reports the exit.
 * 2. A handler that a linked library adds before main runs too late for that. But such a library is
 *    never unloaded, so its last destructor reports the exit too.
 *
 * Any other library's last destructor reports an unloading. That changes nothing if the exit has
 * been reported, since its tasks are done by then. */
static int stackdepth_is_exiting_;

static inline void stackdepth_note_exit_(void) { stackdepth_is_exiting_ = 1; }

/* The first announcement calls this again, since by then main has usually begun. */
__attribute__((constructor)) static inline void stackdepth_watch_exit_(void) {
  if (!stackdepth_is_recorded_()) return;
  stackdepth_require_(atexit(stackdepth_note_exit_) == 0, "stackdepth: out of memory\n");
}

__attribute__((destructor)) static inline void stackdepth_report_noted_exit_(void) {
  if (stackdepth_is_exiting_) stackdepth_exit();
}

static inline void stackdepth_report_unloading_(void) {
  char message[] = "unload" STACKDEPTH_BLANK_;
  STACKDEPTH_FILL_(message, "unload", 0, (uintptr_t)&stackdepth_self_);
  stackdepth_send_(message, "");
}

/* This comes after the library's own destructors, which may end its tasks. */
__attribute__((destructor(101))) static inline void stackdepth_last_destructor_(void) {
  if (stackdepth_self_.is_program) return;
  if (__atomic_exchange_n(&stackdepth_self_.is_unloaded, 1, __ATOMIC_SEQ_CST)) return;

  if (stackdepth_self_.is_linked) stackdepth_exit();
  else stackdepth_report_unloading_();

  /* The library's code may be about to go. These waits have limits, since at the exit a thread may
   * have been suspended for good. */
  stackdepth_wait_for_forks_();
  stackdepth_stop_watching_threads_();
}

/* ---- Announcing a stack ---- */

/* `thread` is the thread whose own stack this is, or 0. */
static inline void stackdepth_announce_(const char *name, void *low, size_t size, uintptr_t thread) {
  if (!stackdepth_is_recorded_()) return;
  stackdepth_start_();

  static pthread_once_t first_announcement = PTHREAD_ONCE_INIT;
  pthread_once(&first_announcement, stackdepth_watch_exit_);

  /* With transparent huge pages, one touch can make megabytes present. */
  prctl(PR_SET_THP_DISABLE, 1UL, 0UL, 0UL, 0UL);

  /* The program's header can report the forks and the exit, but not the end of a library's thread.
   * That gives its stack back, unless it's main, the one thread that isn't kept in its own stack. */
  int is_given_back = thread != 0 && thread - (uintptr_t)low < size;
  int needs_library = is_given_back || !stackdepth_self_.has_program_header;

  char message[] = "stack" STACKDEPTH_BLANK_ STACKDEPTH_BLANK_ STACKDEPTH_BLANK_ STACKDEPTH_BLANK_ " ";
  STACKDEPTH_FILL_(message, "stack", 0, thread);
  STACKDEPTH_FILL_(message, "stack", 1, needs_library ? (uintptr_t)&stackdepth_self_ : 0);
  STACKDEPTH_FILL_(message, "stack", 2, (uintptr_t)low);
  STACKDEPTH_FILL_(message, "stack", 3, (uintptr_t)low + size);
  stackdepth_send_(message, name);
}

/* ---- The four calls ---- */

static inline void stackdepth_thread(const char *name) {
  if (!stackdepth_is_recorded_()) return;

  pthread_attr_t attributes;
  void *low;
  size_t size;
  stackdepth_require_(pthread_getattr_np(pthread_self(), &attributes) == 0 &&
                          pthread_attr_getstack(&attributes, &low, &size) == 0,
                      "stackdepth: can't find this thread's stack\n");
  pthread_attr_destroy(&attributes);

  /* After `ulimit -s unlimited`, main's range takes in the terabytes that the heap grows into. */
  const size_t max_main_size = (size_t)1 << 30;
  if (gettid() == getpid() && size > max_main_size) {
    low = (char *)low + (size - max_main_size);
    size = max_main_size;
  }

  /* A thread may start while its process exits. */
  if (!__atomic_load_n(&stackdepth_self_.is_unloaded, __ATOMIC_SEQ_CST)) {
    pthread_once(&stackdepth_self_.keys_once, stackdepth_create_keys_);
    stackdepth_watch_thread_(low);
  }
  stackdepth_announce_(name, low, size, (uintptr_t)pthread_self());
}

static inline void stackdepth_task(const char *name, void *low, size_t size) {
  stackdepth_announce_(name, low, size, 0);
}

static inline void stackdepth_done(void *low) {
  char message[] = "done" STACKDEPTH_BLANK_;
  STACKDEPTH_FILL_(message, "done", 0, (uintptr_t)low);
  stackdepth_send_(message, "");
}

static inline void stackdepth_exit(void) { stackdepth_send_("exit", ""); }

#endif
