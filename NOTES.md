# Notes

## Open questions about the spec
- Should a pool be spared if the folder that it leaves is refilled as it moves? Rule 1 says so, but the counts
  are then those of a steady folder beside a leak, so it's called a leak. README.md gives this limit. Lifting
  it would take following each descriptor from round to round.

## Rules that must always hold
1. A pool that's full after warm-up is never called a leak, even as it moves, whatever else grows and
   whichever folders are ignored.
2. A slow real leak shows through noisy counts.
3. There is no pass if the server died, the run was cut short, or there were too few rounds to judge,
   and the report says which.
4. Every descriptor of the server and its workers is counted, in exactly one group or on exactly one
   "Ignored" line, and nobody else's is.
5. Everything that the program started is stopped at the end, even after an interruption.
6. A forecast is about the process that holds the leak, and that process's own limit.
7. Watching never takes or changes a request.
8. There's no pass once a process that listened before the first round, with none above it, has ended.
9. The "Sooner" and "largest growth" lines never change a trend or the exit code.
10. With steps, each descriptor of a leak is on exactly one of its lines, so they add up to its End.
11. What one step opens, and a later step of that round closes, is never called a leak or said to be
    left open.
12. A round that didn't finish all its steps is never counted, and its run never passes.
13. An ignored descriptor is never reported as a leak, or as part of one.
14. Without `--ignore`, nothing is ignored, and the option costs no time.
15. There's no pass if `--ready` names a socket and nothing that's watched listens.
16. `--ignore` hides only what's really in its folders.

## Other rules that a user would notice
- Warm-up is the first fifth of the rounds, unless `--warmup` says otherwise. A pool that's still
  filling when the run ends can't be told from a leak.
- A leak that adds nothing in the second half of the judged rounds looks like a file that was opened
  once, and passes. So does one of 55 files every 55 rounds. More rounds find slower leaks.
- Noise is weighed with the aim that a leak of one in ten rounds doesn't pass. A pool that shrinks just
  as fast as a leak grows in its folder hides the leak.
- A workload that fails or hangs ends the run with no pass, since it may not have exercised the server.
- A leak that was established before the run was cut short is still reported, with exit code 1.
- The run ends with no pass when a process has fewer than 8 descriptors free, or fewer than a
  twentieth of its limit. A leak would level off there, and look like a pool. One that stalls short of
  that margin, as at 920 of 1,024, can pass, since a wider margin would refuse large pools.
- A leak that reaches the margin before it can be judged isn't called one. The report names the group that
  gained most in that process since the start, if any did, and ties go to the first by name. A process
  that began after the start is counted from 0.
- A process whose limit is 0 isn't running out. Its descriptors still count, and if it leaked before
  it set that limit, it still has its forecast.
- Workers are all of the server's descendants, even detached ones, and the shell that runs it. A
  descriptor that several of them share counts once for each.
- The server has died if its shell has ended, or a process that was listening before the first round with
  no listening process above it, whatever started it. So a restart loop gets no pass. That goes by the last
  look before that round, or if nothing listens there, by the one that found the server ready.
- A detached process has nothing above it. So one that has a listening socket is the server too, even if
  it inherited that. One that only has named pipes which the oldest listener has too is a helper.
- A shell that holds a named pipe doesn't keep a process below it that listens on a socket from being the
  server.
- A server command that exits with 0 is told to stay in the foreground only if no round was counted.
- Any other worker that exits isn't the server's death. The report says how many did, since they take
  their leaks with them.
- A group doesn't pass while its floor sinks, or both falls and rises, over more than one level for
  every 25 judged rounds, unless it's level for the second half. So a noisy server takes more rounds,
  and so does one whose pool is still shrinking.
- A growing group is unclear, and not leaking, while the server's total gains less than half as much.
  It may be a full pool that's moving there from another folder or kind. That total leaves out ignored
  descriptors.
- It's unclear too if it never rises when all the groups that ever fall are added to it, ignored or not.
- A group is still shrinking if it falls in the last quarter of the judged rounds, and either never rises
  there or is mostly below the floor of the first quarter. For this, ignored folders are merged among
  themselves, as rows are.
- A leak's rate is its pace where the last quarter of the judged rounds begins, however late it began
  or sped up before that. A change of pace within the last quarter isn't in the rate or the forecast.
- A forecast uses the soft limit, and all the leaks in that process together. It's rounded to two
  digits. There's none if the leak only grows because processes pile up.
- A forecast names the first to run out of the processes in which the group is leaking by itself. One
  in which it's only unclear is named just if there are none of those.
- The "Sooner" line goes by the exact average of all that the process gained in the last 8 rounds. So 8
  a round and one more file, with 770 free, are 8.1 a round and 94 rounds. Without that file it's 96.
- The "Sooner" line compares whole rounds, before they're rounded to two digits. If no leak has a
  forecast, it has none to beat. It leaves out a process that wasn't there before the last 8 rounds,
  or whose limit is 0.
- Eight or more subfolders of one folder, which hold the same kind of descriptor and weren't in use
  before the first round, are one group, such as `/tmp/*`, even if just one of them leaks. Folders that
  were in use by then are judged apart, so a leak that's spread over 256 of them may get no verdict.
  An ignored folder isn't one of the eight.
- A socket that isn't in the kernel's tables for Unix, TCP or UDP is among the "other sockets".
- A file whose name really ends in " (deleted)" is taken for a deleted one.
- A round that hasn't settled by `--settle-timeout` is counted as it stands, and the report says how
  many were. But a request that stays unread for that long, or descriptors that stay unreadable, end
  the run with no pass, and that round isn't counted.
- A socket that was at the `--ready` path before the server started doesn't count, but an old named
  pipe does. If nothing appears there by `--start-timeout`, there's no pass. Without `--ready`, the
  rounds begin then anyway, with a warning.
- A server isn't ready while it has a socket that's bound to a file but isn't listening. If that lasts
  until `--start-timeout`, the rounds begin with a warning, unless `--ready` names a socket and nothing
  that's watched listens on one.
- If `--ready` names a socket and nothing that's watched listens on one at the last round's count, the
  server has to become ready again, within `--start-timeout`, or there's no pass.
- A workload or a step lasts until all of its processes have exited, even those in the background, but
  only the shell's exit code counts.
- Step names that differ only in case are different names.
- A stop before the first round names no step. A process that's running out at the last step's count
  stops the run in that step, but the round is whole, and is counted.
- A step's request is unread if nothing shows reading since the count just before that step.
- When a step's count stops the run, its folders are merged with the rounds' for the largest growth
  alone. So that line can name `/tmp/*` while the table doesn't.
- Settling doesn't compare descriptors' numbers, though telling which step left one open does.
- A deleted file's descriptor that's replaced by a live file's, of the same name and number, is a new one.
- With steps, a forecast uses the limit that the process had at the end of the last whole round. The
  "Sooner" line names no step.
- Ignored descriptors still use up their process's limit. So they count toward running out, a forecast's
  open count and the "Sooner" line, and "largest growth" can name them. They aren't in a forecast's pace.
- Ignored descriptors have to settle too, and an ignored socket or named pipe still shows that the server
  is ready, alive or not reading.
- The commands get no input. Their output is discarded, and their errors go to standard error.
- Stopping is SIGTERM, and SIGKILL two seconds later. A second Ctrl-C kills everything at once, with
  no report.
