// A test build that takes its arguments as steps, as in `steps task can touch 3 done`.
// Each section below has one kind of step, and ends with the function that lists them.
#include "stackdepth.h"
#include "helpers.h"
#include <dlfcn.h>
#include <fcntl.h>
#include <linux/filter.h>
#include <linux/seccomp.h>
#include <sched.h>
#include <semaphore.h>
#include <signal.h>
#include <spawn.h>
#include <sys/syscall.h>
#include <sys/wait.h>
#include <termios.h>

static void follow(char **word);

// ---- A stack that nothing runs on, so that its depth is exactly what's touched ----

// It starts as 16 fresh pages.
static char *low;
static size_t size, page;

static void map_stack(size_t pages) {
  size = pages * page;
  low = map_fresh(size, MAP_PRIVATE);
}

// This leaves room for the header's calls, which would otherwise count.
static void use_main_stack(void) {
  size = 1 << 20;
  low = (char *)((uintptr_t)__builtin_frame_address(0) / page * page) - 2 * page - size;
}

// "map" moves on to 32 fresh pages, and "main" to 1 MiB of the main thread's stack. "touch N" writes
// to the Nth page from the top. The others act on the whole stack.
static char **stack_step(char **word) {
  const char *step = *word;
  if (is(step, "map")) map_stack(32);
  else if (is(step, "main")) use_main_stack();
  else if (is(step, "task")) stackdepth_task(*++word, low, size);
  else if (is(step, "done")) stackdepth_done(low);
  else if (is(step, "touch")) ((volatile char *)low)[size - atoi(*++word) * page] = 1;
  else if (is(step, "fill")) memset(low, 0xa5, size);
  else if (is(step, "discard")) madvise(low, size, MADV_DONTNEED);
  else return NULL;
  return word;
}

// ---- Parts of that stack, by their offsets in bytes from its low end ----

static char *address(const char *offset) { return low + atoi(offset); }

static size_t length(char **range) { return atoi(range[1]) - atoi(range[0]); }

// Each of these is followed by LOW and HIGH, and "task_range" then by NAME.
static char **range_step(char **word) {
  const char *step = *word;
  char **range = word + 1;
  if (is(step, "task_range")) stackdepth_task(range[2], address(*range), length(range)), word++;
  else if (is(step, "fill_range")) memset(address(*range), 0xa5, length(range));
  else if (is(step, "lock_range")) assert(mlock(address(*range), length(range)) == 0);
  else return NULL;
  return word + 2;
}

static void map_page(char *at, int protection, int flags) {
  assert(mmap(at, page, protection, MAP_ANONYMOUS | MAP_FIXED | flags, -1, 0) == at);
}

// Each of these is followed by an offset. "touch_at" writes that byte, and the others act on its page.
static char **page_step(char **word) {
  const char *step = word[0], *offset = word[1];
  if (is(step, "touch_at")) *(volatile char *)address(offset) = 1;
  else if (is(step, "discard_at")) assert(madvise(address(offset), page, MADV_DONTNEED) == 0);
  else if (is(step, "protect_at")) assert(mprotect(address(offset), page, PROT_NONE) == 0);
  else if (is(step, "unmap_at")) assert(munmap(address(offset), page) == 0);
  else if (is(step, "intrude_at")) map_page(address(offset), PROT_READ | PROT_WRITE, MAP_PRIVATE);
  else if (is(step, "share_at")) map_page(address(offset), PROT_READ | PROT_WRITE, MAP_SHARED);
  else if (is(step, "reserve_at")) map_page(address(offset), PROT_NONE, MAP_PRIVATE);
  else return NULL;
  return word + 1;
}

// ---- Locking memory ----

static char **lock_step(char **word) {
  const char *step = *word;
  if (is(step, "lock")) assert(mlockall(MCL_CURRENT | MCL_FUTURE) == 0);
  else if (is(step, "lock_future")) assert(mlockall(MCL_FUTURE) == 0);
  else if (is(step, "lock_on_fault")) assert(mlockall(MCL_CURRENT | MCL_ONFAULT) == 0);
  else if (is(step, "lock_variable")) assert(mlock(&page, sizeof page) == 0);
  else if (is(step, "unlock")) assert(munlockall() == 0);
  else return NULL;
  return word;
}

// ---- Threads ----

static sem_t logger_is_announced;

static pthread_t start(void *(*run)(void *), void *argument) {
  pthread_t thread;
  assert(pthread_create(&thread, NULL, run, argument) == 0);
  return thread;
}

static void *logger(void *unused) {
  stackdepth_thread("logger");
  sem_post(&logger_is_announced);
  pause();
  return unused;
}

static void start_logger(void) {
  sem_init(&logger_is_announced, 0, 0);
  start(logger, NULL);
  sem_wait(&logger_is_announced);
}

static void *worker(void *bytes) {
  stackdepth_thread("w");
  use_stack(atoi(bytes));
  return NULL;
}

static void *follower(void *word) {
  follow(word);
  return NULL;
}

// "run BYTES" has a thread named w go that deep, and end. After "in_thread", a new thread takes the
// steps.
static char **thread_step(char **word) {
  const char *step = *word;
  if (is(step, "thread")) stackdepth_thread(*++word);
  else if (is(step, "deep")) go_deep();
  else if (is(step, "run")) pthread_join(start(worker, *++word), NULL);
  else if (is(step, "logger")) start_logger();
  else if (is(step, "in_thread")) exit(pthread_join(start(follower, word + 1), NULL));
  else return NULL;
  return word;
}

// ---- Children ----

static pid_t child;
static int gate[2];

static char **closing_bracket(char **word) {
  for (int open = 0;; word++) {
    open += is(*word, "(") + is(*word, "[") + is(*word, "{");
    open -= is(*word, ")") + is(*word, "]") + is(*word, "}");
    if (open == 0) return word;
  }
}

static void run_child(void) { assert(write(gate[1], "", 1) == 1 && waitpid(child, NULL, 0) == child); }

// Returns the word that this process goes on from.
static char **fork_at(char **word) {
  char byte;
  assert(pipe(gate) == 0 && (child = fork()) >= 0);
  if (child == 0) {
    assert(read(gate[0], &byte, 1) == 1);
    return word;
  }

  if (is(*word, "(")) run_child();
  return closing_bracket(word);
}

static void vfork_at(char **word) {
  pid_t borrower = vfork();
  if (borrower == 0) follow(word + 1);
  assert(waitpid(borrower, NULL, 0) == borrower);
}

static void spawn(void) {
  assert(posix_spawnp(&child, "true", NULL, NULL, (char *[]){"true", NULL}, environ) == 0);
  waitpid(child, NULL, 0);
}

// A limit on processes wouldn't stop root.
static void fail_to_fork(void) {
  struct sock_filter filter[] = {
      BPF_STMT(BPF_LD | BPF_W | BPF_ABS, 0), BPF_JUMP(BPF_JMP | BPF_JEQ | BPF_K, SYS_clone, 0, 1),
      BPF_STMT(BPF_RET | BPF_K, SECCOMP_RET_ERRNO | EAGAIN), BPF_STMT(BPF_RET | BPF_K, SECCOMP_RET_ALLOW)};
  assert(prctl(PR_SET_NO_NEW_PRIVS, 1UL, 0UL, 0UL, 0UL) == 0);
  assert(prctl(PR_SET_SECCOMP, SECCOMP_MODE_FILTER, &(struct sock_fprog){4, filter}) == 0);
  assert(fork() < 0 && errno == EAGAIN);
}

static void fork_idlers(int count) {
  while (count-- > 0) {
    if (fork() == 0) pause();
  }
}

static int idle(void *unused) { return (void)unused, pause(); }

// Starts a process that keeps this memory alive, whatever becomes of this one.
static void lend_memory(void) {
  static _Alignas(16) char stack[65536];
  assert(clone(idle, stack + sizeof stack, CLONE_VM | SIGCHLD, NULL) > 0);
}

// A child takes the steps between "(" and ")" and then calls exit, while its parent waits. One
// between "[" and "]" doesn't start until its parent gets to "wait". One between "{" and "}" comes
// from vfork. "fork" is short for "( )", which is a way to have the recorder look at every stack.
static char **child_step(char **word) {
  const char *step = *word;
  if (is(step, "(") || is(step, "[")) word = fork_at(word);
  else if (is(step, "{")) vfork_at(word), word = closing_bracket(word);
  else if (is(step, ")") || is(step, "]") || is(step, "}")) exit(0);
  else if (is(step, "fork")) follow((char *[]){"(", ")", NULL});
  else if (is(step, "wait")) run_child();
  else if (is(step, "kill")) kill(child, SIGKILL);
  else if (is(step, "system")) assert(system("true") == 0);
  else if (is(step, "spawn")) spawn();
  else if (is(step, "fail_to_fork")) fail_to_fork();
  else if (is(step, "idlers")) fork_idlers(atoi(*++word));
  else if (is(step, "lend_memory")) lend_memory();
  else return NULL;
  return word;
}

// ---- This process ----

static void connect_in_silence(int count) {
  while (count-- > 0) connect_to_recorder();
}

// After "become", a new program takes the steps. "create FILE" tells a script how far it has got.
static char **process_step(char **word) {
  const char *step = *word;
  if (is(step, "stackdepth_exit")) stackdepth_exit();
  else if (is(step, "_exit")) _exit(0);
  else if (is(step, "exec")) execlp("true", "true", NULL);
  else if (is(step, "become")) execv("/proc/self/exe", word);
  else if (is(step, "crash")) raise(SIGKILL);
  else if (is(step, "stop")) raise(SIGSTOP);
  else if (is(step, "pause")) pause();
  else if (is(step, "nap")) usleep(100000);
  else if (is(step, "create")) close(creat(*++word, 0600));
  else if (is(step, "connect")) connect_in_silence(atoi(*++word));
  else if (is(step, "load")) assert(dlopen("./plugin.so", RTLD_NOW) != NULL);
  else return NULL;
  return word;
}

// ---- The environment ----

// A program that sets its title in `ps` writes over the strings themselves.
static void overwrite_environment(void) {
  for (char **variable = environ; *variable != NULL; variable++) memset(*variable, 'x', strlen(*variable));
}

static char **environment_step(char **word) {
  const char *step = *word;
  if (is(step, "clearenv")) clearenv();
  else if (is(step, "unsetenv")) unsetenv("STACKDEPTH_SOCKET");
  else if (is(step, "setenv")) setenv("STACKDEPTH_SOCKET", "elsewhere", 1);
  else if (is(step, "overwrite_env")) overwrite_environment();
  else return NULL;
  return word;
}

// ---- The terminal ----

static void set_mode(void) {
  struct termios mode;
  assert(tcgetattr(1, &mode) == 0 && tcsetattr(1, TCSANOW, &mode) == 0);
}

static void read_key(int fd) {
  char key;
  assert(read(fd, &key, 1) == 1 && key == 'y');
}

static void block_signals(void) {
  sigset_t all;
  sigfillset(&all);
  sigprocmask(SIG_BLOCK, &all, NULL);
}

static char **terminal_step(char **word) {
  const char *step = *word;
  if (is(step, "set_mode")) set_mode();
  else if (is(step, "read")) read_key(0);
  else if (is(step, "read_tty")) read_key(open("/dev/tty", O_RDONLY));
  else if (is(step, "block_signals")) block_signals();
  else if (is(step, "new_group")) setpgid(0, 0);
  else return NULL;
  return word;
}

// ---- Following the steps ----

// Each of these returns the last word that it used, or NULL if the step is of another kind.
static char **(*const kinds[])(char **word) = {
    stack_step, range_step, page_step, lock_step, thread_step,
    child_step, process_step, environment_step, terminal_step,
};

static char **take_step(char **word) {
  for (size_t at = 0; at < sizeof kinds / sizeof *kinds; at++) {
    char **last = kinds[at](word);
    if (last != NULL) return last;
  }

  abort();
}

// "return" ends this thread's steps.
static void follow(char **word) {
  while (*word != NULL && !is(*word, "return")) word = take_step(word) + 1;
}

int main(int argc, char **argv) {
  assert(argc > 1);
  page = sysconf(_SC_PAGESIZE);
  map_stack(16);
  follow(argv + 1);
  return 0;
}
