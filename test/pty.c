// Usage: pty foreground|background KEYS COMMAND...
// Runs a job on a new terminal as a shell would, prints what it shows, and exits as the job does.
// KEYS are typed once the file ready exists. A job that's still there after 30 s is killed.
#include <assert.h>
#include <fcntl.h>
#include <poll.h>
#include <signal.h>
#include <stdlib.h>
#include <string.h>
#include <sys/wait.h>
#include <unistd.h>

static pid_t job;

static void kill_job(int number) { (void)number, kill(-job, SIGKILL); }

static int run_job(const char *terminal, int is_foreground, char **command) {
  assert(setsid() > 0);
  int fd = open(terminal, O_RDWR | O_CLOEXEC), status;
  assert(fd >= 0 && (job = fork()) >= 0);
  if (job == 0) {
    signal(SIGTTOU, SIG_IGN);
    assert(setpgid(0, 0) == 0 && (!is_foreground || tcsetpgrp(fd, getpid()) == 0));
    for (int number = 1; number < 32; number++) signal(number, SIG_DFL);
    for (int stream = 0; stream <= 2; stream++) dup2(fd, stream);
    execvp(command[0], command);
    abort();
  }

  signal(SIGALRM, kill_job);
  alarm(30);
  assert(waitpid(job, &status, 0) == job);

  // This keeps the hangup at the session's end from killing what the job has left behind.
  signal(SIGTTOU, SIG_IGN);
  tcsetpgrp(fd, getpid());
  return WIFEXITED(status) ? WEXITSTATUS(status) : 128 + WTERMSIG(status);
}

int main(int argc, char **argv) {
  assert(argc > 3);
  unlink("ready");
  int master = posix_openpt(O_RDWR | O_NOCTTY | O_CLOEXEC), status;
  assert(master >= 0 && unlockpt(master) == 0 && open(ptsname(master), O_RDWR | O_NOCTTY | O_CLOEXEC) >= 0);
  pid_t shell = fork();
  if (shell == 0) return run_job(ptsname(master), strcmp(argv[1], "foreground") == 0, argv + 3);

  for (int has_ended = 0;;) {
    if (unlink("ready") == 0) assert(write(master, argv[2], strlen(argv[2])) >= 0);
    if (poll(&(struct pollfd){master, POLLIN, 0}, 1, 20) > 0) {
      char shown[4096];
      ssize_t size = read(master, shown, sizeof shown);
      assert(size > 0 && write(1, shown, size) == size);
    } else if (has_ended) {
      return WIFEXITED(status) ? WEXITSTATUS(status) : 125;
    } else {
      has_ended = waitpid(shell, &status, WNOHANG) == shell;
    }
  }
}
