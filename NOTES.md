# Notes

## Rules that must always hold
README.md gives the limits of these, under "Limits".

1. A pool that's full after warm-up is never called a leak, even as it moves, whatever else grows and
   whichever folders are ignored. One whose folder is refilled as it moves isn't such a pool, since the
   server holds more in every round.
2. A slow real leak shows through noisy counts.
3. Only a whole run of a live, watched server can pass, and the report says what was missing. So there's no
   pass if:
   - the server died, which includes the end of any process that listened before the first round with no
     listener above it
   - `--ready` names a socket, and nothing that's watched listens
   - the run was cut short, even between two steps of a round, which then isn't counted
   - there were too few rounds to judge.
4. Every descriptor of the server and its workers is counted exactly once, and nobody else's is. One that's
   really in an ignored folder is on one "Ignored" line, and is never part of a leak. Any other is in one row.
5. With steps, each descriptor of a leak is on exactly one of its lines, so they add up to its End. What one
   step opens, and a later step of that round closes, is never called a leak or said to be left open.
6. A forecast is about the process that holds the leak, and that process's own limit.
7. The "Sooner" and "largest growth" lines never change a trend or the exit code.
8. Watching never takes or changes a request.
9. Everything that the program started is stopped at the end, even after an interruption.

## Other rules that a user would notice

### Commands
- The commands get no input, and their output is discarded. Their errors go to standard error.
- A workload or a step lasts until all of its processes have exited, even those in the background. One that
  fails or hangs ends the run with no pass, since it may not have exercised the server.
- Step names that differ only in case are different names.
- Stopping is SIGTERM, and SIGKILL two seconds later. A second Ctrl-C kills everything at once, with
  no report.

### Readiness
- A socket that was at the `--ready` path before the server started doesn't count, but an old named
  pipe does. If nothing appears there by `--start-timeout`, there's no pass. Without `--ready`, the
  rounds begin then anyway, with a warning.
- A server isn't ready while it has a socket that's bound to a file but isn't listening. If nothing else is
  missing at `--start-timeout`, the rounds begin with a warning.
- If `--ready` names a socket and nothing that's watched listens on one at the last round's count, the
  server has to become ready again, within `--start-timeout`, or there's no pass.

### Deaths
- Which processes listened before the first round goes by the last look before it, or if nothing listens
  there, by the one that found the server ready.
- A detached process has nothing above it. So one that has a listening socket is the server too, even if
  it inherited that. One that only has named pipes which the oldest listener has too is a helper.
- A shell that holds a named pipe doesn't keep a process below it that listens on a socket from being the
  server.
- The exit of a worker that isn't the server is no death. The report says how many ended, since they take
  their leaks with them.
- A server command that exits with 0 is told to stay in the foreground only if no round was counted.

### Counting
- Workers are all of the server's descendants, even detached ones, and the shell that runs it. A
  descriptor that several of them share counts once for each.
- Eight or more subfolders of one folder, which hold the same kind of descriptor and weren't in use
  before the first round, are one row, such as `/tmp/*`, even if just one of them leaks. Folders that
  were in use by then are judged apart, so a leak that's spread over 256 of them may get no verdict.
  An ignored folder isn't one of the eight.
- A socket that isn't in the kernel's tables for Unix, TCP or UDP is among the "other sockets".
- A file whose name really ends in " (deleted)" is taken for a deleted one.
- A round that hasn't settled by `--settle-timeout` is counted as it stands, and the report says how
  many were. But a request that stays unread for that long, or descriptors that stay unreadable, end
  the run with no pass, and that round isn't counted.
- Settling doesn't compare descriptors' numbers.
- Ignored descriptors have to settle too, and an ignored socket or named pipe still shows that the server
  is ready, alive or not reading.

### Trends
- A leak that was established before the run was cut short is still reported, with exit code 1.
- A leak that adds nothing in the second half of the judged rounds looks like a file that was opened
  once, and passes. A pool that shrinks just as fast as a leak grows in its folder hides the leak.
- A row doesn't pass while its floor sinks, or both falls and rises, over more than one level for
  every 25 judged rounds, unless it's level for the second half. So a noisy server takes more rounds,
  and so does one whose pool is still shrinking.
- A row is still shrinking if it falls in the last quarter of the judged rounds, and either never rises
  there or is mostly below the floor of the first quarter. For this, ignored folders are merged among
  themselves, as rows are.

### Running out
- The run ends with no pass when a process has fewer than 8 descriptors free, or fewer than a twentieth
  of its limit. A leak would level off there and look like a pool, and a wider margin would refuse large pools.
- A process whose limit is 0 isn't running out. Its descriptors still count, and if it leaked before
  it set that limit, it still has its forecast.
- The largest growth is counted since the start, and from 0 in a process that began later. Ties go to the
  first by name, and there's no such line if nothing gained.

### Forecasts
- A forecast uses the soft limit, and all the leaks in that process together. It's rounded to two
  digits. There's none if the leak only grows because processes pile up.
- A forecast names the first to run out of the processes in which the row is leaking by itself. One
  in which it's only unclear is named just if there are none of those.
- The "Sooner" line goes by the exact average of all that the process gained in the last 8 rounds. So 8
  a round and one more file, with 770 free, are 8.1 a round and 94 rounds. Without that file it's 96.
- The "Sooner" line compares whole rounds, before they're rounded to two digits. If no leak has a
  forecast, it has none to beat. It leaves out a process that wasn't there before the last 8 rounds,
  or whose limit is 0.

### Steps
- A stop before the first round names no step. A process that's running out at the last step's count
  stops the run in that step, but the round is whole, and is counted.
- A step's request is unread if nothing shows reading since the count just before that step.
- When a step's count stops the run, its folders are merged with the rounds' for the largest growth
  alone. So that line can name `/tmp/*` while the table doesn't.
- A deleted file's descriptor that's replaced by a live file's, of the same name and number, is a new one.
- A forecast uses the limit that the process had at the end of the last whole round. The "Sooner" line
  names no step.
