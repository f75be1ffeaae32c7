# stackdepth

stackdepth tells you how much stack each task of a control unit needs, before the software moves to hardware with little memory. You run that software as a Linux program, called the *test build*, which announces where each task's stack is.

`stackdepth record` runs the test build through one scenario, and finds the deepest page that each task touched, from the page table in /proc. `stackdepth report` merges those runs into a table, which suggests a size for each stack, names the scenario that drove it deepest, and shows any that has grown.

The numbers are measured on Linux, in whole pages, so the hardware's will differ. Read the [limits](#limits) before you rely on them. That the suggested sizes and the statuses follow from what was measured is [proved](#whats-proved), and the work with Linux is [only tested](#whats-only-tested).

## Try it
You need Linux, Stet and a C compiler. Run these commands from the top of this project. The first two build the tool and put it on your PATH. If you move it, keep the files in out/ together.

    stet release -o out/stackdepth
    export PATH="$PWD/out:$PATH"

examples/ecu.c is a toy control unit. Each of its threads begins with a line like `stackdepth_thread("can_rx");`, from [include/stackdepth.h](include/stackdepth.h). Build it, record two scenarios, and report on them:

    cc -D_GNU_SOURCE -pthread -fstack-clash-protection -Iinclude -o ecu examples/ecu.c
    mkdir runs
    stackdepth record -s idle -o runs/idle.json ./ecu 1 24
    stackdepth record -s storm -o runs/storm.json ./ecu 40 2
    stackdepth report runs

Your compiler may give other numbers, but the report looks like this:

    Host measurements in bytes. Page size: 4096. Margin: 25%.

    TASK       STACK  DEEPEST  SCENARIO  MARGIN  SUGGESTED  STATUS
    can_rx    131072    49152  storm      12288      61440  ok
    logger    131072    32768  idle        8192      40960  ok
    watchdog   32768     4096  idle        1024       8192  ok

    Total suggested: 110592

So can_rx has a stack of 131072 bytes, and used 49152 of them in the storm. Adding a margin of 25%, and rounding up to whole pages, gives it a suggested size of 61440.

Now keep those runs as the baseline, make the storm worse, and compare:

    cp -r runs baseline
    stackdepth record -s storm -o runs/storm.json ./ecu 60 2
    stackdepth report runs --baseline baseline

This report exits with 1, since can_rx has grown:

    Host measurements in bytes. Page size: 4096. Margin: 25%.

    TASK       STACK  DEEPEST  SCENARIO  MARGIN  SUGGESTED  BASELINE  CHANGE  STATUS
    can_rx    131072    69632  storm      17408      90112     49152  +20480  regression
    logger    131072    32768  idle        8192      40960     32768       0  ok
    watchdog   32768     4096  idle        1024       8192      4096       0  ok

    Total suggested: 139264

## Preparing your own build
Include stackdepth.h, and build all of your code with the example's flags. Without `-fstack-clash-protection`, an overflow can pass as `ok`. The header has four calls, which do nothing outside a recording.

| Call | When to make it |
|-|-|
| `stackdepth_thread(name)` | Call it first thing in a thread, or in `main`. |
| `stackdepth_task(name, low, size)` | Call it before a task runs on a stack of your own. Align that stack to pages, at both ends, if you can. |
| `stackdepth_done(low)` | Call it before you free or reuse that stack. |
| `stackdepth_exit()` | Call it before `_exit` or exec. Calling `exit` or returning from `main` ends every task without it. |

## Commands
**`record -s SCENARIO -o FILE PROGRAM [ARGUMENTS...]`** runs the program, which may be a script, and may fork. `record` exits with 0 if the program does, with 1 if the program failed, and with 2 if nothing could be saved.
- `--duration 30s` is for a program that never ends. After that long its tasks are measured, and it gets SIGTERM, and SIGKILL two seconds later. The time that `record` takes to answer its messages is part of that, but any time for which `record` is paused is added on.
- `--interval 50ms` is the time between looks at running tasks. Those looks are all that's left after a crash.

**`report RUNS...`** takes files, or folders of .json files. It exits with 0 if every task is `ok`, no scenario failed, nothing is missing and any target fits its RAM, with 1 if something needs attention, and with 2 for input that it can't use, such as a saved run with a depth beyond its stack, or a link that leads out of a folder of runs. To report on a folder of links, name its files, as in `report runs/*.json`, and give each of a baseline's its own `--baseline`.
- `--margin` is a percentage of the depth or a number of bytes. It's 25% by default.
- `--baseline` names one earlier run or a folder of them, and can be repeated. Current runs go first: one may follow a `--baseline` only if it's the only file or folder of current runs that's named. So `report new --baseline old/*.json` is refused if the wildcard finds several files. `--tolerance BYTES` is the growth that's allowed. Linux starts the main thread's stack at a random offset, so allow a page or two if you measure that one.
- `--target FILE` checks the budget against [the hardware's stacks](#checking-against-the-hardware).
- `--sizes` prints [just the sizes](#sizes-for-a-build), for a build to read.

| Status | Meaning |
|-|-|
| ok | None of the others applies. A task that the baseline doesn't have can be `ok` too. |
| regression | It went deeper than in any run of the baseline, by more than the tolerance. |
| unmeasurable | No scenario could measure it. Its stack was already fully present at the start, as after `mlockall` or a fill pattern. Or its last page was, as when it has a canary or isn't aligned to a page. Or it's in shared memory, or it's the main thread's and was already locked. |
| incomplete | Some scenario may have gone deeper than was seen, so its depth, its suggested size and the total are marked `>=`. A note says why: a crash, pages that were given back or made unwritable, a range that was announced again or had other memory appear in it, a library that was unloaded, a main stack that was locked, a stack used to its last page, a shared last page that was touched, or one that was unmeasurable there. |
| never ran | Every measurement of it is complete, and none found a page of its stack touched. |
| too small | Its present stack, or the smallest if it has several, has no room for the margin. |
| over target | Its stack in the target has no room for its depth plus the margin, even if that depth is only a lower bound. |
| too many | It had more copies at once than the target has stacks for it, even if it's unmeasurable. |
| unlisted | The target has no `task` or `host` line for it. |

## Checking against the hardware
A host's stacks are usually far larger than the control unit's. Describe those in a file, such as ecu.txt:

    # Body controller
    ram 196608
    task 90112 1 can_rx
    task 45056 2 logger
    margin 50% can_rx
    host watchdog

With the runs from above, `stackdepth report runs --target ecu.txt` then prints this, and exits with 1:

    Host measurements in bytes. Page size: 4096. Margin: 25%.

    TASK       STACK  DEEPEST  SCENARIO  MARGIN  SUGGESTED  TARGET   SPARE  STATUS
    can_rx    131072    69632  storm      34816     106496   90112  -14336  over target
    logger    131072    32768  idle        8192      40960   45056    4096  ok
    watchdog   32768     4096  idle        1024       8192    host       -  ok

    Total suggested: 188416
    Target total: 180224 of 196608

| Line | Meaning |
|-|-|
| `task SIZE COUNT NAME` | The hardware has COUNT stacks of SIZE bytes for this task. |
| `host NAME` | This task isn't on the hardware, and no run need have it. If one does, its row and statuses count as usual. |
| `margin MARGIN NAME` | This replaces `--margin` throughout that task's row, `too small` included, and is written the same way. |
| `ram BYTES` | The memory for all the stacks. It's optional. |

Lines come in any order. SIZE, COUNT and BYTES are decimal, from 1 to 4294967296. Spaces or tabs separate fields, and NAME is the rest of the line. White space at a line's ends is ignored, and so are blank lines and those that start with `#`.

- SPARE is SIZE less the depth and the margin, with no rounding to pages. It's marked `<=` in an incomplete row.
- `Total suggested` leaves out host tasks, and counts a listed task by its COUNT or its measured copies, whichever is more. It's in whole pages, so it isn't compared with the RAM.
- `Target total` is the sum of each SIZE times its COUNT. If that's over the RAM, a note says so, and the report exits with 1.
- A hardware task that's in no current run gets a note and no row, marks `Total suggested` with `>=`, and makes the report exit with 1.

`report` exits with 2, and names the line, for a line of any other form, a second `ram`, a second `task` or `host` line for one name, a second `margin` for one name, or a `margin` whose name has no `task` line. It also refuses a file that it can't read or that has no `task` line, and a second `--target`.

## Sizes for a build
`--sizes` prints a target's `task SIZE COUNT NAME` line for each task, in the table's order, and nothing else. With the runs from above, `stackdepth report runs --sizes` prints:

    task 90112 1 can_rx
    task 40960 1 logger
    task 8192 1 watchdog

SIZE is the suggested size, and COUNT is the number of stacks that `Total suggested` counts. A host task gets no line, and nor does one that's in no current run, but an unlisted one does. So `stackdepth report runs --sizes --target ecu.txt` prints:

    task 106496 1 can_rx
    task 40960 2 logger

The exit code is the table's, which is 1 here, since can_rx is over target. Save the lines in a file of their own, as they have none of a target's `ram`, `host` or `margin` lines.

**If a task that would get a line is `incomplete` or `unmeasurable`, `--sizes` prints nothing, names that task on standard error, and exits with 2.** A line can't say that its size is only a lower bound, so a build would take it for enough. The table's notes say what went wrong. `--sizes` with `--baseline` is refused with 2 as well.

## How a run is measured
A *look* is one reading of a stack's page table. `record` looks when a stack is announced, when its task is done, at each fork, and at each `--interval` in between. The depth reaches from the stack's top to the far end of its deepest touched page, and a page that's swapped out counts too. In a stack that's mapped from a file, as one in .data is, only a write is a touch.

A thread is measured until it ends, including its cleanup handlers and two rounds of key destructors.

### The environment and the terminal
`record` names its socket in `STACKDEPTH_SOCKET`. The header copies that as its program or library starts, so a test build may clear or change its environment afterwards.

glibc would give a new thread the stack of one that has ended, which may be larger than it asked for and partly touched. So `record` adds `glibc.pthread.stack_cache_size=0` to your `GLIBC_TUNABLES`, unless you've set that size yourself.

The test build shares `record`'s standard streams and its terminal, so it can read from that and set its mode, as it does alone. Ctrl-C ends the recording and saves nothing, unless the build has turned that key off or given the terminal to another process group.

### Forks
With the header, a child inherits every stack that's open at the fork, except those that `stackdepth_thread` announced for other threads. So do its own children. Its use counts for that task, and adds no copy. Whether the stack is measurable goes by the original announcement.

If the child crashes, is still running when the program ends, or calls `_exit` or exec without `stackdepth_exit`, the inherited stacks that it left open are lower bounds. A child that announces an inherited stack itself gets a measurement of its own, which is a copy. A child from `vfork` runs in its parent's memory, so its use counts there, and a program that it execs is measured like any other. `system` and `posix_spawn` change no row.

### Unloading a library
A library with the header in it can be unloaded while the threads that it announced live on. The stacks that it announced and left open are then lower bounds, since nothing would report a thread's end or a fork. If the program itself has the header too, the main thread's stack and those from `stackdepth_task` are still measured to their end. A library that's linked to the program, or preloaded, is never taken for unloaded.

### Without the header
Connect to the Unix socket that `STACKDEPTH_SOCKET` names, send one line in one write, and wait for `ok`. Use a new connection for each line. Addresses are in hexadecimal.

| Line | When |
|-|-|
| `task LOW HIGH NAME` | Before a task runs on the stack from LOW up to HIGH, which leaves out any guard page. |
| `done LOW` | Before that stack is freed or reused. A thread has to send it before it ends, since the C library then discards its pages. |
| `exit` | Before the process ends. All its tasks are then done. |

Turn transparent huge pages off too, as the header does, and have a forked child announce each stack that it runs on, even one that it inherited.

## Limits
### A size can be too small, and still `ok`
Some of these can also hide a regression, let a target pass, or make a task that ran look as if it `never ran`.

- **The hardware's frames aren't the host's.** A depth has the host's call frames, its C library, its signal frames, the announcement itself and a thread's local storage. Stacks are taken to grow down.
- **Only what a scenario does is seen.** That leaves out a path that none of them takes, and the end of a buffer that's never touched. A scenario that fails may stop before its deepest calls, and so may one with a short `--duration`, since starting 1,000 threads uses up about a second of it.
- **An overflow isn't seen in code that's built without `-fstack-clash-protection`,** libraries included. A large frame that's partly used, such as a buffer with a short string in it, can step over the stack's last page and any guard page. With that flag, a function touches each page of its frame in turn, so an overflow reaches the last page or crashes, and the task is `incomplete`. On 64-bit Arm, GCC takes the guard to be 64 KiB, so add `--param stack-clash-protection-guard-size=12` there.
- **`report` skips subfolders, and files that end in `.JSON`, without a word.** The scenarios in them don't count unless you name them yourself.
- **A recording that exits with 2 leaves the earlier file,** which then passes for the current run. So check `record`'s exit code, or empty the folder first.
- **A program or a library that starts without `STACKDEPTH_SOCKET` isn't heard,** as under `env -i`, or when it's run or loaded after `clearenv`. Its tasks then get no row, or are `ok` at the depth that they reached elsewhere, so pass the variable on.
- **A child's use is missed if the header doesn't see its fork,** unless the child announces the stack itself. That goes for a build without the header, and for a child that's made by `_Fork` or a raw system call, since those skip the fork handlers.
- **Pages that are touched and then given back between two looks are missed.** That happens to a thread that ends without sending `done`, in a build without the header.
- **Whatever runs after `exit` is called may be missed,** such as a destructor. Nothing is measured after `stackdepth_exit`, even if the exec that follows fails.
- **A process that's stopped at the terminal can go unnoticed** if its parent does job control itself. `--duration` then saves the run as a good one.
- **A saved run is believed** if it has been written by hand, edited to other possible numbers, or had a measurement taken out.

### `--sizes` can mislead a build
- **It gives one page to a task that never ran,** or more if the margin is a larger number of bytes. It prints sizes after a failed scenario too.
- **It doesn't say why it exits with 1.** The code is the same for those two cases as for a stack that has been outgrown, so run `report` without `--sizes` to find out.

### A depth can be too high, or a regression hidden
- **Growth over an unmeasurable baseline is `ok`,** with `-` as its change and no note.
- **Pages that were present at the announcement count,** as in a stack that's reused after `stackdepth_done`.
- **glibc may still reuse a detached thread's stack,** and in a forked child, those of the parent's other threads. That can give a thread an earlier one's depth, or a larger stack that hides `too small`.
- **Other memory can count as the task's.** That goes for a neighbor's touch of the stack's top page, and for another task's overflow into it. In the main stack's room to grow, it also goes for private memory that's mapped right against the stack, and anonymous read-only pages that have been read.
- **A lock that no look finds can make the main thread's depth too high, and still `ok`.** That's a lock that's lifted before the next look, or one that a parent held before its forked child announced the stack.
- **Transparent huge pages can add megabytes,** in a build without the header that leaves them on.
- **Whole pages overstate small stacks.** With 4 KiB pages, a task that uses 300 bytes has a depth of 4096, so it's `over target` on a 1 KiB stack that it would fit.
- **A saved run keeps the depths that it was recorded with.** If one from an earlier version counted a shared last page, record it again, or as a baseline it can hide a regression.

### Some stacks can't be measured in full
- **A stack's last page is *shared* if any byte of it lies outside the announced range,** as when stacks lie side by side in an array. Nobody can tell who touched such a page, so a real overflow into it looks just like a neighbor's touch. If it's touched after the announcement, the depth is that of the deepest touched page above it, or 0 if there's none. The row is then `incomplete`, and its margin, suggested size, `too small` and `regression` all go by that lower bound. Aligning stacks to pages avoids this.
- **Locking a stack, as `mlockall` does, makes its pages present whether or not they're used.** One that's locked before its announcement is `unmeasurable`, and one that's locked afterwards is `incomplete`. So leave the lock out of a test build, or add `MCL_ONFAULT`, which brings in no pages. The main thread's stack counts as locked once a look finds its deepest present page locked. From then on, only growth beyond what was mapped at its announcement, usually about 128 KiB, adds to its depth.
- **A stack looks used up if it's filled with a pattern after its announcement.** So does one that's locked then, unless it's the main thread's. Its note says that it reached its last page, though the task may not have.
- **A library that only another library brings in may be taken for unloaded** at the exit, if its first announcement came before `main`. Its tasks are then `incomplete`, with that note.

### Some builds are hard to record
- **The test build gets only the three standard open files.** So neither `<(make_input)` nor `3> results` reaches it, unless you put that in a script, and record the script.
- **The build aborts if more threads announce at once than `ulimit -Sn` allows open files.** It says that the recorder didn't answer, and `record` exits with 1. Raising that limit mends it.
- **With ThreadSanitizer, a build that has unloaded a library with the header crashes at its exit.**
- **`stackdepth` itself crashes under `ulimit -s 256`.** To give just the build a small stack, set the limit inside, as in `record … sh -c 'ulimit -s 256; exec ./ecu 1 24'`.
- **`record` exits with 2 rather than keep the build waiting for good.** That happens if the build has about as many processes at once as `ulimit -Hn` allows open files, or keeps 256 connections to the socket open for a second without sending a line.
- **A process can't use the terminal from the background,** as after `record … &`, or under `timeout`, which makes a process group of its own. If one is stopped for trying, `record` says so, saves nothing and exits with 2. Start it with `< /dev/null` if it needs no keys.
- **A build that's stopped by `--duration` may leave the terminal's mode behind,** which `stty sane` mends.
- **Very many threads are slow,** though `record` sets no limit on them. Each message rereads the process's mappings, so the time can grow with their square: starting and ending 100 took 0.05 s, and 1,000 took 2 s. With 100 stacks open, each forked child took 2 ms.

## What's proved
Stet's prover has checked the rules that are listed below. They're about what was measured. *Complete* means that `record` saw no reason to doubt a measurement. It isn't proved that `record` notices every such reason, or hears of every task.

**For any runs and target that `report` has read:**
- Each page size is a power of two from 4096 up, and each exit code or signal is in Linux's range. No stack is empty or smaller than its depth, and only one that's marked as used up is as deep as its size.
- The budget has exactly one row for each task, with the smallest of its stacks and the most copies.
- A suggested size is the smallest whole number of pages, from one up, that has room for every depth measured for its task plus the margin, which is the task's own if a target gives it one. The total is the sum of each size times its copies, or its COUNT if that's more, and leaves out host tasks.
- A task's deepest use is the greatest in all the runs, and the scenario that's named has a measurement of that depth. A task with no measured depth gets no size.
- A task has each status exactly when it should:
  - `regression` if the baseline has a depth for it, and it's now deeper than the greatest of those by more than the tolerance.
  - `unmeasurable` if none of its measurements has a depth.
  - `incomplete` if one has a depth, and one is a lower bound or unmeasurable.
  - `never ran` if all of them are complete and have a depth of 0.
  - `too small` if one of its stacks has no room for its depth plus the margin.
  - `over target` if its SIZE has no room for one of its depths plus the margin.
  - `too many` if one of its measurements has more copies than its COUNT.
  - `unlisted` if there's a target, which has it neither on the hardware nor as a host task.
- SPARE is exactly what a depth and its margin leave of a SIZE, and the target's total is the sum of each SIZE times its COUNT.
- The report needs attention exactly when a task has one of those statuses, a scenario failed, only the baseline has some scenario or task, no current run has some hardware task, or the target's total is over its RAM.
- So if a report with a target needs no attention, every hardware task was completely measured and has room for its depth, margin and copies, no measured task is unlisted, and the stacks fit the RAM.
- `--sizes` gives each task in the table, apart from host tasks, its suggested size and the count that the total uses, in the table's order. Those stacks have room for every measured depth plus its margin, and for every measured copy.
- `--sizes` withholds the sizes as doubtful exactly when one of those tasks has a measurement that isn't complete. So a failed scenario or a task that never ran doesn't stop it, though a size may then be too small.

Finding the runs in a folder and reading a target from its file are only tested. So are printing the table or the sizes, the `>=` and `<=` marks, the BASELINE and CHANGE columns, the notes, the exit code and which scenario wins a tie.

**For any messages that `record` has understood:**
- Each stack that's announced and accepted gives exactly one measurement of its own, with its name and size. Any others are from forked children, and repeat an announced stack's name, size and copies.
- `done` ends just the stack that it names, `exit` all of its process's stacks, an announcement those that it overlaps, and an unloading those that need that library. No message changes another process's stack, or a measurement that has been made.
- A stack's count of copies is the number of announced stacks with its name that are open when it's announced, including itself. So a task never has more of them open at once than its highest count says.

Getting each message that far is only tested. So are noticing that a process has died, and looking at each stack while it's open and as it ends. So are which stacks a child inherits, that their measurements are kept, and that an unloading leaves lower bounds.

**For one look at a stack, which is one reading of its page table:**
- A range is accepted exactly when it's all writable, except that the main thread's may have unwritable room to grow at its low end. An accepted range counts as shared exactly when any of it is in shared memory. Reading the mappings from their text is only tested.
- All of the stack's page table entries are read, and no others. A page counts as present exactly when it's in memory or swapped out, apart from the kernel's guard markers. It's touched exactly when it's present and isn't a file's unwritten page.
- The depth is that of the deepest touched page in the whole stack, leaving out a shared last page, whose touch is noted apart. A look also says exactly whether all of its pages are present, and whether its last one is.

That each read gives as many entries as were asked for is checked at run time.

**For all the looks at one announced stack:**
- A stack that's found fully present or in shared memory at its first look is unmeasurable, and has no depth, whatever is seen later. So is one whose last page was present then, or a main stack that was found locked.
- Otherwise its depth is the greatest of its looks, but once a look has found it locked, only those count that go beyond what was mapped at the first. Leaving unloading and a second announcement aside, the measurement is complete exactly when every look saw its pages, none found less than an earlier one, and none found it locked or its last page touched.
- If any later look finds a measurable stack's shared last page touched, the measurement is a lower bound that gives that reason.
- A look that makes a measurement a lower bound gives the reason that it found, which is the one that's saved unless the last page is touched. Telling from the mappings why a stack is no longer all writable is only tested, and so is the note for a second announcement.
- A stack that a child inherits is unmeasurable exactly when its parent's is.

## What's only tested
Besides what's named above, these are only tested: reading /proc, which includes finding locks and noticing an exec, taking each look at the right time, the command line, the socket, the terminal, the header, and writing and reading the JSON.
- The whole printed report and its exit code are compared with a plain model, on drawn runs, baselines, margins, tolerances and targets, and so is what `--sizes` prints. There are also models of the messages from two processes, of the mappings, and of the looks at a stack.
- The scripts in test/ record real programs, with up to 500 threads at once. They cancel threads, fork from several threads at once, unload libraries as their threads end, and kill a process at each of its system calls.
- They also clear the environment, share memory with a child, lock and overflow stacks, hold the recorder up, and run in a terminal's foreground and background.
- Swapped pages are tested on a made-up page table, and not on a machine that swaps.

src/page_table.c opens and reads the pagemap, which Stet's own file calls don't allow. It's trusted code that runs in the tool's process, and the proofs assume that it behaves.
