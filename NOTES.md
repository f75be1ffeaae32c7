# Notes

## Rules that must always hold
README.md lists the known limits of rules 2, 3 and 5 to 9.

1. A suggested size is a whole number of pages, and never below the deepest use in its row plus the margin. Each size that `--sizes` prints is the one that the table suggests, given the same runs and options.
2. A page that my task touched is counted, even if that was in a forked child, or it has been swapped out or given back since it was seen. A measurement that may have missed something never passes for a complete one, as when its library was unloaded, or the recorder held the run up for longer than it takes to answer. So a task that's `ok` shows the depth that it really reached, and one that may have run is never called `never ran`.
3. Two kinds of page are exceptions to rule 2: a shared last page that's touched, and a page of the main stack that a lock may have made present. Neither adds to a task's depth, and neither lets that task pass as `ok`.
4. A stack that was already fully present at the start is reported as unmeasurable, and never given a depth.
5. A task's depth is the deepest of all my scenarios, and the scenario that's named really drove it that deep.
6. A task that went deeper than in the baseline, by more than my tolerance, is reported as a regression.
7. With a target, the report exits with 0 only if every hardware task was completely measured and has room for its depth, margin and copies, no measured task is unlisted, and the stacks fit the RAM.
8. A note never gives a reason that didn't happen.
9. Unloading a library whose threads live on doesn't crash my test build.

## Other rules
### Recording
- A message that can't be understood, a range that isn't writable memory, a run with no stacks, or a signal to `record` ends the run, and nothing is saved.
- Once a process that has announced a stack, or sent `done` or `exit`, calls exec, a range of its that isn't writable gives a lower bound of 0 instead, since it may be the old program's. The same goes for a process ID that's used again.
- The main thread's range may take in no other writable memory beyond a gap. Such a range ends the run, and if the memory only appears later, the measurement is a lower bound, with the note `other memory appeared in its range before the task was done`.
- A stack that's made unwritable in part, as by a late guard page, has the note `part of its range was made unwritable before the task was done`. Its pages count as given back only if some were discarded, unmapped or replaced by shared memory.
- A stack that another announcement overlaps has the note `its range was announced again before the task was done`. A `done` for no known stack is ignored.
- In a stack that's mapped from a file, a page that's present but unwritten still counts toward `unmeasurable` at the start.
- A stack that's fully present at the start has one note, and one whose last page alone is present has another. A locked main stack gets either of those before the lock's. On a kernel that doesn't show `MCL_ONFAULT`, that counts as a lock too.
- A measurement has one note. If its last page was touched, that's the one, even after a crash or pages that were given back. Otherwise it's the first reason that was found.
- A child that announces an inherited stack under another name leaves the old task what it had used until then. If it announces only a part, the old task is a lower bound.
- A stack that another thread announces or ends during a fork is inherited, if the child has its memory. A fork that fails changes no row.
- The socket is in a private folder in `$TMPDIR`, or in /tmp if that path is relative or too long for a socket.
- Any processes that the test build leaves behind are killed. One that's stopped by SIGSTOP or SIGTSTP doesn't end the run.
- In a terminal's foreground, the test build is in the recorder's process group, so a signal to that group reaches both. There `--duration` sends SIGTERM to all of its processes, and if the recorder gets SIGKILL, only the first of them is killed. Anywhere else it has a group of its own.

### The header
- It aborts the test build if the recorder doesn't answer, and announces at most 1 GiB of the main thread's stack.
- Unloading a library waits up to 10 s for threads that are in the header's fork handlers, and as long for those that are in its key destructor. It can't see a thread that's held up in the few instructions at either end of a fork handler. Each load that announces a thread keeps one page.

### Reporting
- A task with several copies has their number after its name, as in `worker (x4)`.
- Among equal depths, a complete measurement that moved the stack comes first, then a lower bound, then a complete one that didn't move. Within each, the first name in order wins.
- A depth that's no greater than at the announcement has a note that the task may need less.
- Growth over a lower bound in the baseline is a regression, with the baseline marked `>=`.
- Runs with different page sizes can't be merged or compared.
- A saved run is refused if a depth contradicts its status. A count of copies is taken as it's written.
- A target's NAME has to match a task's exactly, so a `#` after it is part of it, and a task whose name starts or ends with a space can't be listed. A note shows a control character in a NAME as U+FFFD.
- In a target, white space is ASCII's, and a byte-order mark at the start is ignored. A comment may be in any encoding, but another line that isn't UTF-8 is refused.
- Of several bad lines in a target, the first that's malformed or repeated is named, or else the first `margin` that has no `task` line.
- A hardware task that only the baseline has gets a note for that, and another for being in no current run. A host task that only the baseline has still gets the first.
- `--sizes` names its clash with `--baseline` before any fault in the files or their order. `--tolerance` is allowed with it, and changes nothing.
- `--sizes` prints a line even if a target couldn't have it, as when the name starts or ends with a space, or the size is over 4294967296. If every task that ran is a host task, it prints nothing.
