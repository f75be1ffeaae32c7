# Reviews

## 2027-01-07, at d4245fc
On Linux x86-64 with glibc 2.36, without swap. I found five bugs, all in recording or starting up, and none in the report's answers or in `--sizes`.

**What I tried**
- `report`: README.md's examples, and 1,500 drawn sets of runs, margins and targets, whose `--sizes` lines and totals matched a separate model, with the table's exit codes. Also 2,000 runs of 300 tasks (0.4 s), odd task and file names, links, pipes, cut and doubled files, repeated options, a full output, and `--sizes` piped into `--target`.
- `record`: threads, stacks of one's own, a signal stack, each kind of fork, `daemon`, locked memory, huge pages, a 64 GiB stack, and static, LTO and sanitizer builds. Also the header in linked and preloaded libraries, 20,000 threads in turn, 1,500 processes at once, `--duration` on a busy or stopped program, four recordings to one file, and small `ulimit`s.

### Bugs, worst first
Each sample includes stackdepth.h, is built as in README.md, and is run by `stackdepth record -s s -o run.json PROGRAM`. The main thread's depth varies by a page from run to run. They share this:

    __attribute__((noinline)) static void deep(size_t n) { volatile char b[n]; while (n) b[--n] = 1; }

**1. After the test build clears its environment, its announcements are dropped, and a size that's far too small is `ok`.**

    static void *w(void *n) { stackdepth_thread("w"); deep((size_t)n); return 0; }
    static void run(size_t n) { pthread_t t; pthread_create(&t, 0, w, (void *)n); pthread_join(t, 0); }
    int main(void) { run(100); clearenv(); run(200000); }

- Right: a depth of 204800, as without `clearenv`, or else a warning or a failed run. Rules 2 and 5 in NOTES.md say so, and neither of their limits applies.
- Got: a depth of 8192 and `ok`. `report run.json --sizes` prints `task 12288 1 w`, and both commands exit with 0. If the second thread has another name, it has no row.

**2. More processes at once than `record` may have open files hang the run, and `--duration` then saves it as a good one.** After `ulimit -n 1024`, which sets the hard limit too:

    int main(void) {
      stackdepth_thread("main");
      for (int i = 0; i < 1100; i++) if (!fork()) { pause(); _exit(0); }
      deep(200000);
      pause();
    }

- Right: with `--duration 20s`, a depth of 204800, as with 900 children, or else exit code 2. The recorder held the program up, so rule 5 forbids calling the result complete.
- Got: a log line about open files, and the program never reached `deep`. The row is 8192 and `ok`, and `record` and `report` both exit with 0.
- A like program that reaps its 1,100 children and ends takes 1 s alone. Without `--duration`, `record` was still hanging when I stopped it after 120 s. With only the soft limit at 1024, it works.

**3. `mlockall` gives the main thread a false depth that's `ok`, and hides a regression.**

    int main(int argc, char **argv) { stackdepth_thread("main"); mlockall(MCL_CURRENT | MCL_FUTURE); deep(atoi(argv[1])); }

- Right: README.md says that a stack that's locked after its announcement looks used up, which is `incomplete`. Rule 4 says that the scenario really drove the task to its depth, and rule 6 that growth is reported. Without `mlockall`, an argument of 20000 gives 24576.
- Got: 131072 for 20000, and 126976 for 100000, both `ok` with no note. With the first as the second's baseline, the change is -4096, and `report` exits with 0, though the task went five times as deep.
- With `mlockall` before the announcement, the row is 126976 and `ok`, with the note that it may need less, where README.md says `unmeasurable`. Other threads are unmeasurable, as they should be.

**4. A linked library that announces a stack in its constructor is said to have been unloaded.** Build this with `-shared -fPIC`, and link or preload it into a program that has no header and just returns from `main`:

    __attribute__((constructor)) static void init(void) { stackdepth_thread("main"); }

- Right: `ok`. Nothing was unloaded, and NOTES.md says that a task that runs until `exit` is complete. It is `ok` if `main` calls `init` instead, or if the program has the header too.
- Got: `incomplete`, with "its library was unloaded before the task was done", so `report` exits with 1, and `--sizes` refuses with 2. The same happens with `stackdepth_task` in the constructor, and then also to a thread that the library announces later and that runs until the exit.

**5. `stackdepth` itself crashes under a small stack limit.** Run `ulimit -s 256`, as one might to give a test build's threads small stacks, and then README.md's `record` or `report`.
- Right: the usual answer, or exit code 2 with a reason. The example's `./ecu 1 24` runs alone with `ulimit -s 32`.
- Got: a segmentation fault with no message, even from `--help`. A limit of 320 is enough for `--help`, and 512 for both commands. Setting it inside, as in `record … sh -c 'ulimit -s 64; exec ./ecu 1 24'`, works.

### Gaps for the owner to decide
These look deliberate, but each can put a stack that's too small into a build.
1. **`--sizes` gives one page to a task that `never ran`.** An announced 64 KiB stack that no scenario uses gets `task 4096 1 t`, with exit code 1, so the build goes on. That says less about the task than a lower bound, which is refused.
2. **`--sizes` doesn't say why it exits with 1.** A scenario that failed before its deepest calls still gives sizes, and a hardware task that's in no run gets no line. Standard error is empty, and the code is the same as for an outgrown stack.
3. **A task that did run can be called `never ran`.** One that used 40 KB in a child from `_Fork` or `clone`, or whose pages were given back without `done`, got that status, and so a size of 4096. Rules 2, 5 and 9 name those limits, but rule 7 has none. If the task then runs a little on the new pages, it's `ok` at 4096.
4. **Nothing is measured after `stackdepth_exit()`, even if the exec that follows fails.** A main thread that then went 100 KB deep was `ok` at 8192.
5. **A folder's subfolders, and files that end in `.JSON`, are skipped without a word.** With the example's storm.json in either, can_rx got 12288 in place of 90112, with exit code 0.
