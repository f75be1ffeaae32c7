# Reviews

## 2027-01-07, at d4245fc
On Linux x86-64 with glibc 2.36, without swap. I found five bugs, all in recording or starting up, and none in the report's answers or in `--sizes`.

**What I tried**
- `report`: README.md's examples, and 1,500 drawn sets of runs, margins and targets, whose `--sizes` lines and totals matched a separate model, with the table's exit codes. Also 2,000 runs of 300 tasks (0.4 s), odd task and file names, links, pipes, cut and doubled files, repeated options, a full output, and `--sizes` piped into `--target`.
- `record`: threads, stacks of one's own, a signal stack, each kind of fork, `daemon`, locked memory, huge pages, a 64 GiB stack, and static, LTO and sanitizer builds. Also the header in linked and preloaded libraries, 20,000 threads in turn, 1,500 processes at once, `--duration` on a busy or stopped program, four recordings to one file, and small `ulimit`s.

### Bugs, worst first
Each sample includes stackdepth.h, is built as in README.md, and is run by `stackdepth record -s s -o run.json PROGRAM`. The main thread's depth varies by a page from run to run. They share this:

    __attribute__((noinline)) static void deep(size_t n) { volatile char b[n]; while (n) b[--n] = 1; }

**1. After the test build clears its environment, its announcements are dropped, and a size that's far too small is `ok`.**

    static void *w(void *n) { stackdepth_thread("w"); deep((size_t)n); return 0; }
    static void run(size_t n) { pthread_t t; pthread_create(&t, 0, w, (void *)n); pthread_join(t, 0); }
    int main(void) { run(100); clearenv(); run(200000); }

- Right: a depth of 204800, as without `clearenv`, or else a warning or a failed run. Rules 2 and 5 in NOTES.md say so, and neither of their limits applies.
- Got: a depth of 8192 and `ok`. `report run.json --sizes` prints `task 12288 1 w`, and both commands exit with 0. If the second thread has another name, it has no row.

**2. More processes at once than `record` may have open files hang the run, and `--duration` then saves it as a good one.** After `ulimit -n 1024`, which sets the hard limit too:

    int main(void) {
      stackdepth_thread("main");
      for (int i = 0; i < 1100; i++) if (!fork()) { pause(); _exit(0); }
      deep(200000);
      pause();
    }

- Right: with `--duration 20s`, a depth of 204800, as with 900 children, or else exit code 2. The recorder held the program up, so rule 5 forbids calling the result complete.
- Got: a log line about open files, and the program never reached `deep`. The row is 8192 and `ok`, and `record` and `report` both exit with 0.
- A like program that reaps its 1,100 children and ends takes 1 s alone. Without `--duration`, `record` was still hanging when I stopped it after 120 s. With only the soft limit at 1024, it works.

**3. `mlockall` gives the main thread a false depth that's `ok`, and hides a regression.**

    int main(int argc, char **argv) { stackdepth_thread("main"); mlockall(MCL_CURRENT | MCL_FUTURE); deep(atoi(argv[1])); }

- Right: README.md says that a stack that's locked after its announcement looks used up, which is `incomplete`. Rule 4 says that the scenario really drove the task to its depth, and rule 6 that growth is reported. Without `mlockall`, an argument of 20000 gives 24576.
- Got: 131072 for 20000, and 126976 for 100000, both `ok` with no note. With the first as the second's baseline, the change is -4096, and `report` exits with 0, though the task went five times as deep.
- With `mlockall` before the announcement, the row is 126976 and `ok`, with the note that it may need less, where README.md says `unmeasurable`. Other threads are unmeasurable, as they should be.

**4. A linked library that announces a stack in its constructor is said to have been unloaded.** Build this with `-shared -fPIC`, and link or preload it into a program that has no header and just returns from `main`:

    __attribute__((constructor)) static void init(void) { stackdepth_thread("main"); }

- Right: `ok`. Nothing was unloaded, and NOTES.md says that a task that runs until `exit` is complete. It is `ok` if `main` calls `init` instead, or if the program has the header too.
- Got: `incomplete`, with "its library was unloaded before the task was done", so `report` exits with 1, and `--sizes` refuses with 2. The same happens with `stackdepth_task` in the constructor, and then also to a thread that the library announces later and that runs until the exit.

**5. `stackdepth` itself crashes under a small stack limit.** Run `ulimit -s 256`, as one might to give a test build's threads small stacks, and then README.md's `record` or `report`.
- Right: the usual answer, or exit code 2 with a reason. The example's `./ecu 1 24` runs alone with `ulimit -s 32`.
- Got: a segmentation fault with no message, even from `--help`. A limit of 320 is enough for `--help`, and 512 for both commands. Setting it inside, as in `record … sh -c 'ulimit -s 64; exec ./ecu 1 24'`, works.

### Gaps for the owner to decide
These look deliberate, but each can put a stack that's too small into a build.
1. **`--sizes` gives one page to a task that `never ran`.** An announced 64 KiB stack that no scenario uses gets `task 4096 1 t`, with exit code 1, so the build goes on. That says less about the task than a lower bound, which is refused.
2. **`--sizes` doesn't say why it exits with 1.** A scenario that failed before its deepest calls still gives sizes, and a hardware task that's in no run gets no line. Standard error is empty, and the code is the same as for an outgrown stack.
3. **A task that did run can be called `never ran`.** One that used 40 KB in a child from `_Fork` or `clone`, or whose pages were given back without `done`, got that status, and so a size of 4096. Rules 2, 5 and 9 name those limits, but rule 7 has none. If the task then runs a little on the new pages, it's `ok` at 4096.
4. **Nothing is measured after `stackdepth_exit()`, even if the exec that follows fails.** A main thread that then went 100 KB deep was `ok` at 8192.
5. **A folder's subfolders, and files that end in `.JSON`, are skipped without a word.** With the example's storm.json in either, can_rx got 12288 in place of 90112, with exit code 0.

## 2027-01-07, second review, at 3b3343b
On Linux 7.3 x86-64 with glibc 2.36 and GCC 12, as root and without swap. I found six more bugs, all in recording, and none in `report`. The code is as it was for the first review, whose bugs I didn't try again.

**What I tried**
- `record`: `vfork`, frames larger than their stack, a terminal, `nohup`, signals to the recorder, and the environment, arguments and open files that the program gets. Also a library that's loaded and unloaded under each sanitizer, LTO, gold, coverage and `dlmopen`, mappings that change during a look, 1,500 threads at once, `--duration` during a flood of messages, and `-o` as a link, a pipe or a folder that's replaced.
- The socket without the header: a line that's sent a byte at a time, a half-closed connection, 200 idle ones, and a name of 300,000 bytes.
- `report`: a recorded run of a million measurements (275 s to record, and 0.4 s to report), runs written by hand with repeated, misspelled or mistyped fields, the largest numbers, and a file name that isn't UTF-8.

### Bugs, worst first
The samples are built and run as in the first review, and share its `deep`. Each also includes the C library's headers that it needs.

**1. After a `vfork` child calls `stackdepth_exit()` and exec, the new program's use isn't seen, and a size that's far too small is `ok`.** The header says to make that call before exec.

    static void *w(void *n) { stackdepth_thread("w"); deep((size_t)n); return 0; }
    static void run(size_t n) { pthread_t t; pthread_create(&t, 0, w, (void *)n); pthread_join(t, 0); }
    int main(int argc, char **argv) {
      if (argc > 1) return run(200000), 0;
      run(20000);
      if (!vfork()) { stackdepth_exit(); execl(argv[0], argv[0], "child", NULL); _exit(127); }
      wait(0);
    }

- Right: a depth of 204800, as with `fork`, or without the `stackdepth_exit()`. The new program announces its own stack, so the limits on forks in rules 2 and 5 of NOTES.md don't apply.
- Got: 24576 and `ok`, with no note, in 10 runs of 10. `--sizes` prints `task 32768 1 w`, and both commands exit with 0.
- Without `run(20000)`, the row is `never ran`, against rule 7, and `--sizes` prints `task 4096 1 w`.

**2. A task that overflows its stack is `ok`, if one frame steps over the last page.** A large buffer with a short string in it is enough.

    __attribute__((noinline)) static void say(void) { char line[80000]; strcpy(line, "hello"); puts(line); }
    static void *logger(void *n) { stackdepth_thread("logger"); deep(10000); sleep(1); say(); return 0; }
    static void *idle(void *n) { stackdepth_thread("idle"); pause(); return 0; }
    int main(void) {
      pthread_t a, b; pthread_attr_t small;
      pthread_attr_init(&small); pthread_attr_setstacksize(&small, 65536);
      pthread_create(&a, &small, logger, 0); pthread_create(&b, &small, idle, 0); pthread_join(a, 0);
    }

- Right: anything but a complete measurement. logger touched pages over 80,000 bytes below the top of its 65,536-byte stack, and rules 2 and 5 have no limit for that. README.md excuses only the end of a buffer that's never touched, and here the deepest end was written.
- Got: logger is `ok` at 16384, and idle, whose stack it wrote in, is `ok` at 20480. `--sizes` prints `task 20480 1 logger`, and both commands exit with 0. The like happens with two aligned stacks from `stackdepth_task`.
- The page table may have no way to show this, but nothing warns of it. With `-fstack-clash-protection`, which README.md doesn't mention, logger is `incomplete` in both cases.

**3. At a terminal, a test build that sets the terminal's mode is stopped for good, and `--duration` saves that as a good run.** Run this with standard output on a terminal:

    int main(void) {
      stackdepth_thread("main");
      struct termios t; if (!tcgetattr(1, &t)) tcsetattr(1, TCSANOW, &t);
      deep(200000);
    }

- Right: a depth of 204800, as when the output is piped to `cat`, or else exit code 2. The program ends at once when it's run alone. NOTES.md says only that it can't read from a terminal, and rule 5 forbids calling a run complete that the recorder held up.
- Got: `ps` shows it stopped, and `record` was still waiting without a word when I ended it after 30 s. With `--duration 2s`, the row is `ok` at 12288, with the note that it may need *less*. `--sizes` prints `task 16384 1 main`, and both commands exit with 0.

**4. Under the usual `ulimit -Sn 1024`, starting over a thousand threads at once aborts the test build.** It opens no files of its own, and the hard limit was 20,000.

    static void *w(void *n) { stackdepth_thread("w"); return 0; }
    int main(void) {
      static pthread_t t[1500];
      for (int i = 0; i < 1500; i++) pthread_create(&t[i], 0, w, 0);
      for (int i = 0; i < 1500; i++) pthread_join(t[i], 0);
    }

- Right: a row that's `ok`, as with `ulimit -Sn 2048`. NOTES.md says that there's no limit on threads, and the program runs alone under the same limit.
- Got: "the recorder didn't answer" and signal 6, in 5 runs of 5, though the recorder was working. `record` exits with 1, which blames the scenario. With threads that wait for each other, 1,000 worked and 1,100 didn't. Unlike the first review's bug 2, this needs only the soft limit, and one process.

**5. With ThreadSanitizer, unloading a library that has the header crashes the test build at its exit.** Build both of these with `-fsanitize=thread`. The first is lib.so, with `-shared -fPIC`:

    static void *w(void *n) { stackdepth_thread("w"); deep(20000); return 0; }
    void go(void) { pthread_t t; pthread_create(&t, 0, w, 0); pthread_join(t, 0); }

The program needn't have the header:

    int main(void) { void *h = dlopen("./lib.so", RTLD_NOW); ((void (*)(void))dlsym(h, "go"))(); dlclose(h); }

- Right: exit code 0, as when it's run alone, or recorded without that sanitizer. Rule 10 says that an unloading doesn't crash the test build, and this one even ends its thread first.
- Got: "ThreadSanitizer: SEGV on unknown address", and a scenario that's saved as having exited with 66. The address, leak and undefined-behavior sanitizers work.

**6. Now and then a good stack is refused, if another thread is changing the protection of memory nearby.** That's how a scheduler sets and clears a guard page in its pool of stacks.

    static _Alignas(4096) char pool[40][4096];
    static void *other(void *p) { for (;;) mprotect(p, 4096, PROT_NONE), mprotect(p, 4096, PROT_READ | PROT_WRITE); }
    int main(void) {
      pthread_t t; pthread_create(&t, 0, other, pool[3]);
      for (int i = 0; i < 10000; i++) { stackdepth_task("t", pool[8], 65536); pool[20][0] = 1; stackdepth_done(pool[8]); }
    }

- Right: `ok` every time. The range is always writable, and is four pages clear of the one that changes.
- Got: in 2 runs of 60, "the range isn't all writable memory", exit code 2, and nothing saved. `mlock` and `munlock` did it in 1 of 20. It was 3 runs of 3 when the other thread turned `MADV_DONTDUMP` on and off for each of the stack's own pages in turn. Threads that only start and end, or call `malloc`, didn't do it in my runs.

### Gaps for the owner to decide
These look deliberate, and README.md or NOTES.md names most of them.
1. **A reused stack hides a regression.** A task that went 80 KB deep called `stackdepth_done`, as the header says, and a second task took its stack. That one grew from 10 KB to 70 KB, and its row was 81920 both times, with a change of 0 and exit code 0. The only sign is the note that it may need less. Rule 6 has no limit for this.
2. **An unmeasurable baseline hides one too.** A task that grew from 10 KB to 90 KB was `ok`, with `-` as its change, no note and exit code 0.
3. **A recording that fails with 2 leaves the earlier run to pass for the current one.** After `record -s s -o run.json false`, `report run.json --sizes` gave the old sizes and exit code 0. A script has to check `record`'s code, or empty the folder first.
4. **A destructor's use can be missed.** One with a priority, which went 200 KB deep after `main` returned, left the main thread `ok` at 8192.
5. **A detached thread's stack can hide `too small`.** A later thread that asked for 69632 bytes and used 65536 was `ok`, with the first one's 262144 as its stack.
6. **The test build gets no open files but the three standard ones.** So `record … PROGRAM <(make_input)` and `3> results` fail, and README.md doesn't say so.
