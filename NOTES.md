# Notes

## Open questions about the spec
- **Should a thread other than main that's locked after its announcement get the lock's note too?** The lock makes its last page present, so it's `incomplete` at its full size with `it reached its last page, and may have overflowed`, though the task may not have. That's against rule 17, but the ticket keeps the one note for a touched last page, and changes locking only for the main thread. So it stays as README.md describes it, and never passes as `ok`.
- **Should `--duration` leave out the time that the recorder takes to answer?** Each message waits for a look, so starting 1,000 threads uses up about a second of it, and a short run may end before the deep calls. Leaving that time out would stretch a run that sends messages all the while by many times. So for now it counts, and rule 15 doesn't call it a hold-up.

## Rules that must always hold
1. A suggested size is a whole number of pages, and never below the deepest use in its row plus the margin.
2. A page that my task touched is counted, even if it has been swapped out or given back since it was seen. The exceptions are a shared last page (rule 8), and a page of the main stack that a lock may have made present (rule 16). The limits are pages that are touched and given back between looks without `done`, a program or a library that starts without the recorder's variable, an overflow that steps over the last page in code that's built without stack clash protection, and forks without the header, unless the child announces the stack itself.
3. A stack that was already fully present at the start is reported as unmeasurable, and never given a depth.
4. A task's depth is the deepest of all my scenarios, and the scenario that's named really drove it that deep. The limit is another task's overflow into its stack, which without stack clash protection may show nowhere else.
5. A measurement that may have missed something never passes for a complete one. It has the same limits as rule 2.
6. A task that went deeper than in the baseline, by more than my tolerance, is reported as a regression. Without stack clash protection, growth that steps over the last page isn't seen.
7. A task that may have run is never called `never ran`.
8. A touch of a shared last page, which has a byte outside the announced range, never adds to a task's depth, and never lets that task pass as `ok`.
9. With the header, a task that went deeper in a forked child never passes as `ok` at its parent's depth. The limit is a child that's made by `_Fork` or a raw system call. Those skip the header's fork handlers, so they count as forks without the header.
10. Unloading a library whose threads live on neither crashes my test build, nor lets a depth that's too low pass as complete.
11. With a target, the report exits with 0 only if every hardware task was completely measured and has room for its depth, margin and copies, no measured task is unlisted, and the stacks fit the RAM. That goes by what was measured, so an overflow that's hidden as in rule 2 can pass.
12. Without `--target`, no column, status, total, note or exit code depends on the hardware.
13. Each size that `--sizes` prints is the one that the table suggests for that task, given the same runs and options.
14. Without `--sizes`, nothing that a report prints, nor its exit code, depends on that option.
15. A run that the recorder held up, for whatever reason, never passes as complete. The time that it takes to answer each message isn't a hold-up.
16. A main stack that's found locked never passes as `ok`, and the pages that the lock made present don't add to its depth. The limit is a lock that no look finds.
17. A note never gives a reason that didn't happen. The limits are a locked stack other than the main one, which looks used up, and a library that only another library brings in.
18. A task that's `ok` shows the depth that it really reached, apart from the limits that README.md gives.

## Other rules
- In a stack that's mapped from a file, as one in .data is, only a write touches a page. A page that's merely present there still counts toward `unmeasurable` at the start.
- A stack whose last page alone is present at the start is unmeasurable too, with a reason of its own.
- A locked main stack that's fully present at the start, or whose last page is, gets that note and not the lock's. On a kernel that doesn't show `MCL_ONFAULT`, that counts as a lock too.
- A task that only some scenarios could measure gets the size that those need, marked as a lower bound, and the report exits with 1.
- Stacks are announced, and margins and regressions are worked out, as README.md says.
- A suggested size is at least one page.
- A task that runs until `exit` is complete without a `done` of its own.
- Growth over a lower bound in the baseline is a regression, with the baseline marked `>=`. Growth over an unmeasurable baseline is `ok`.
- Unwritable memory in the main stack's room to grow is allowed, for guard pages.
- A saved run has no checksum, so one may be written by hand.
- There's no limit on threads, and the time may grow with their square.
- Among equal depths, a complete measurement that moved the stack comes first, then a lower bound, then a complete one that didn't move. Within each, the first name in order wins.
- A measurement has one note. If its last page was touched, that's the one, even after a crash or pages that were given back. Otherwise it's the first reason that was found.
- Tasks with the same name share a row, which shows the smallest of their stacks. The total counts as many copies as were alive at once, shown as `(x4)`.
- A depth that's no greater than at the announcement counts, with a note that the task may need less.
- A task or a scenario that only the baseline has makes the report exit with 1. A new task doesn't.
- `report` refuses a saved run with a number that no recording could give: a page size that isn't a power of two from 4096 up, a stack of 0 bytes, a depth beyond its stack, a depth that contradicts its status, or an exit code or signal that Linux doesn't have. A count of copies is taken as it's written.
- Runs with different page sizes can't be merged or compared.
- A target is read and checked as README.md says.
- A target's NAME has to match a task's exactly, so a `#` after it is part of it, and a task whose name starts or ends with a space can't be listed. A note shows a control character in a NAME as U+FFFD.
- In a target, white space is ASCII's, and a byte-order mark at the start is ignored. A comment may be in any encoding, but another line that isn't UTF-8 is refused.
- Of several bad lines in a target, the first that's malformed or repeated is named, or else the first `margin` that has no `task` line.
- A hardware task that only the baseline has gets both notes. A host task that only the baseline has still gets that note.
- `--sizes` prints its lines, and refuses a baseline or a task in doubt, as README.md says. It names the clash with `--baseline` before any fault in the files or their order. `--tolerance` is allowed with it, and changes nothing.
- `--sizes` prints a line even if a target couldn't have it, as when the name starts or ends with a space, or the size is over 4294967296. If every task that ran is a host task, it prints nothing.
- A message that can't be understood, a range that isn't writable memory, a run with no stacks, or a signal to `record` ends the run, and an earlier result is left as it was.
- Once a process that has announced a stack, or sent `done` or `exit`, calls exec, a range of its that isn't writable gives a lower bound of 0 instead, since it may be the old program's. The same goes for a process ID that's used again.
- The main thread's range may take in the room that its stack has yet to grow into, but no other writable memory beyond a gap. Such a range ends the run, and if the memory only appears later, the measurement is a lower bound, with the note `other memory appeared in its range before the task was done`.
- A stack that's made unwritable in part, as by a late guard page, is a lower bound with the note `part of its range was made unwritable before the task was done`. Its pages count as given back only if some were discarded, unmapped or replaced by shared memory.
- Announcing a stack that overlaps one that isn't done ends the older one, as a lower bound, with the note `its range was announced again before the task was done`. A `done` for no known stack is ignored.
- A child that announces an inherited stack under another name leaves the old task what it had used until then. If it announces only a part, the old task is a lower bound.
- A stack that another thread announces or ends during a fork is inherited, if the child has its memory. A fork that fails changes no row.
- In a forked child, glibc gives new threads the stacks of the parent's other threads, whatever the cache's size. That can give a wrong row that's `ok`, and README.md warns of it.
- The socket is in a private folder in `$TMPDIR`, or in /tmp if that path is relative or too long for a socket.
- The header aborts the test build if the recorder doesn't answer, and announces at most 1 GiB of the main thread's stack.
- Unloading a library waits up to 10 s for threads that are in the header's fork handlers, and as long for those that are in its key destructor. It can't see a thread that's held up in the few instructions at either end of a fork handler. Each load that announces a thread keeps one page.
- The test build keeps the recorder's standard streams. Any processes that it leaves behind are killed.
- In a terminal's foreground, the test build is in the recorder's process group, so a signal to that group reaches both. There `--duration` sends SIGTERM to all of its processes, and if the recorder gets SIGKILL, only the first of them is killed. Anywhere else it has a group of its own.
- A process that's stopped by SIGSTOP or SIGTSTP doesn't end the run.
