# Reviews

## 2027-01-07, of 0640ed7 (a second look, away from `--ignore`)
The code is as in the review below, whose findings weren't tried again. Tried on real servers, mostly with
`--settle 5ms`:
- **Deaths:** under `make`, `npm`, `timeout`, start scripts, restart loops and a supervisor.
- **Starting and stopping:** `--ready` with an old socket, a link or a folder that comes later; the limit, umask
  and signals that the commands inherit; `kill 0`; a worker that forks without end; a suspended fdwatch; a
  deleted current folder; closed or full output; huge options; two runs at once, and one inside another.
- **Counting:** odd kinds, files in /proc of dead processes, sharded folders, and a stranger's sockets coming
  and going.
- **Size:** 400,000 descriptors (17 s for 3 rounds), 1,200 workers, 3,000 named pipes, 10,000 folders and 2,000
  rounds. All were counted right.
- **The noise table** in README.md agrees with 5,000 runs of each cell, by the tests' model with another seed.

Below, `/bin/sh` is dash, and the workload is one request.

### Bugs, worst first
1. **A server that crashes ten times in a shell's restart loop passes, if the shell opens its named pipe.** The
   server reads lines from its input, leaks a file for each, and gets SIGSEGV at its tenth. Run it with
   `-s 'mkfifo in; while :; do python3 server.py <>in; done' -w 'echo go >in'`. SPEC.md gives no pass if the
   server dies, and NOTES.md says "a shell's restart loop gets no pass", so this should exit 3 with "the server
   died". It does in bash, or if the server opens `in` itself. It gave exit 0, "10 processes of the server's
   ended along the way" and PASS. So did `exec 3<>in` before the loop, with `<&3`. README.md warns of "a
   supervisor that listens too", but the first line gives a user no reason to think that it has one.
2. **A dead server passes if it ran under a wrapper, and a worker outlives it.** The server listens on `app.sock`,
   forks a worker that answers there, and waits. It gets SIGKILL in round 50, and nothing restarts it. Run it with
   `-s 'timeout 600 python3 server.py | tee log'`. By SPEC.md this should exit 3 with "the server died", as it
   does without `timeout`, or without `| tee log`. It gave exit 0, "Counted 100 rounds" and PASS. So did
   `make run | tee log`, `npm start | tee log`, and `./start; sleep 600` where the script starts the server with
   `&`. NOTES.md's rules for a death leave this out, but it isn't under "What can pass, and shouldn't".
3. **A healthy server that reads its named pipe with `splice` is said not to be reading.** A Rust server opens `in`
   to read and write, and calls `std::io::copy` from it to the file `log`. The workload is `echo go >in`. It takes
   each request at once and leaks nothing, so it should pass, as it does with a loop of `read` and `write`. It
   gave exit 3, "Counted 0 rounds" and "the server isn't reading its requests", with `go` already in `log`.
   Python's `os.splice` does the same. README.md says that "any read by that process will do", and only warns
   of the opposite mistake.
4. **A leak passes if it's in a thread that has its own table of descriptors.** Few servers do this. A thread calls
   `close_range(1000, 1000, CLOSE_RANGE_UNSHARE)` once, and then opens and keeps a file in `d` each round. Rule 4
   of NOTES.md counts every descriptor of the server, so this should exit 1. It gave exit 0, with no row for `d`.

### Gaps, for the owner to decide
- **A server that isn't a descendant passes unwatched.** The server command asks another process to start it, as
  a container's client would, and stays in the foreground. With `--ready app.sock`, a leak of a file a round gave
  exit 0 and no warning, though no watched process ever had a socket.
- **Noise that takes descriptors away hides a slow leak.** A leak of one in ten rounds shares its folder with a pool
  of 40, which is empty at every 100th count and full at the others. That ran 800 rounds and gave exit 3. So did
  20 runs of 20 in which the pool dipped by 1 to 40 in a tenth of the rounds, and 12 of 20 with a pool of 16.
  None passed. SPEC.md says that a slow leak "must still show", and the noise table has no row for dips.
- **A forecast can be three times too early with many workers.** 64 workers take requests in turn, and leak 20 files
  for each. The one that's named has 960 free, which last about 3,000 rounds. It said about 960. With one file
  for each, it was right for 4 and 16 workers, and early for 32 or more. README.md only warns of a late forecast.
- **"One of them is" can name a file that isn't leaking.** The server leaks in `data`, and a worker holds just
  `data/db.sqlite`. The report names the server, and then that file, which the server never opened.
- **One open file with a path of over 4,096 bytes stops the run,** with exit 3 and "File name too long".

A crash under a supervisor that listens too passes, as README.md says.

## 2027-01-07, of 54a6eaa (`--ignore`)
Tried on real servers, with `--settle 5ms`:
- **Ignored folders:** most of the ticket's cases; names with commas, dashes, line breaks or bytes that aren't
  UTF-8, in the current folder too; links; each kind of descriptor; steps; a death, a full process and an
  unread pipe; 15,000 descriptors with 1,000 ignored folders.
- **Stopping:** eight signals, three of them to the process group too, a second Ctrl-C and `nohup`, with
  detached and stopped workers. Nothing was left running.
- **Speed:** 10,000 descriptors without `--ignore` take as long as before the ticket, with the same findings.

The noise table in README.md wasn't measured again. Below, the current folder is `/tmp/app`, and the
workload is one request.

### Bugs, worst first
1. **`--ignore` doesn't go by a Unix socket's real folder, so a leak outside it passes.** The ticket says
   "descriptors of every kind", "by a descriptor's real folder", and that links aren't followed.
   - `cache/link` is a symbolic link to `../run`. Each round, the server binds and keeps
     `/tmp/app/cache/link/sN`. The sockets are in `run`, so `--ignore cache` should exit 1, with 0 ignored,
     as it does for files opened by that path. It gave exit 0, "Ignored 100 descriptors in /tmp/app/cache."
   - The server changes to `srv`, listens on `cache/app.sock`, and keeps every connection. They're in
     `srv/cache`, so `--ignore cache` should exit 1. It gave exit 0, "Ignored 101 descriptors in
     /tmp/app/cache.", a folder that doesn't exist. `--ignore srv/cache` should pass, and gave exit 1, with
     0 ignored. NOTES.md has this rule, but neither the ticket nor README.md allows it.
   - `link` leads to `cache`, and the server binds and keeps `/tmp/app/link/sN`. README.md says to name
     the folder that a link leads to, so `--ignore cache` should pass. It gave exit 1, with 0 ignored.
     `--ignore link` ignored 100, where the ticket's case 7 has 0.
2. **A full pool that moves is called a leak if anything else is growing.** No `--ignore` is needed. The
   server opens 200 files in `spool` in round 1, and in each later round renames one into `old`, until none
   is left. SPEC.md and rule 1 of NOTES.md say that this pool is never a leak, and alone it passes.
   - It also opens a file in `cache` in each of rounds 1 to 70, which passes alone too. Nothing leaks, so it
     should pass. It gave exit 1 after 100 rounds, "Leak: files in /tmp/app/old grow by 1 a round."
   - In place of that, it leaks one file a round in `d`. The one leak should be `d`, with 720 rounds left.
     It called both `d` and `old` leaks, and forecast about 360.
3. **A leak of sockets in new folders is never found if their paths are relative.** In round N the server makes
   `jN`, and binds and keeps `jN/ctl.sock`. NOTES.md makes eight or more such folders one group, so this
   should exit 1 after 100 rounds, as it does for `./jN/ctl.sock`. It ran 800 rounds and gave exit 3, with a
   row for each folder, in a report of over 1,100 lines.
4. **Sockets lose their kind and folder once the server's main thread has exited.** A C server, run with
   `exec`, listens on `/tmp/app/run/app.sock`, starts a thread that keeps every connection, and calls
   `pthread_exit` in `main`. `--ignore run` should pass with 101 ignored, as it does with `pthread_join`.
   It gave exit 1, "Leak: other sockets grow by 1 a round.", and 0 ignored.

### Named gaps, for the owner to decide
- **Ignoring one more folder can turn a pass into a leak.** Take the pool of bug 2, and a `cache` that gains a
  file in every round. `--ignore cache` passes. Adding `--ignore spool` gives exit 1, for `old`. So does
  `--ignore spool` alone, if just one other file is opened there in round 50. README.md only warns of "a pool
  whose size varies", and this one's doesn't. See the open question in NOTES.md.
- **The price of that exception.** An ignored pool of 900 closes one file a round, while `d` leaks one. By the
  ticket, the remaining rows decide, which is exit 1 after 100 rounds. It took 800, and gave exit 3.
- **A socket with a bare name can't be ignored.** A server keeps every connection to `app.sock`, the ticket's own
  socket. `--ignore .` gives exit 1, with 0 ignored. README.md says "every kind", with no warning.
- **A forecast leaves out ignored growth.** With one file a round in an ignored `cache`, and one in `d`, it says
  820 rounds, with no "Sooner" line. If the cache goes on filling there are 410. README.md says that ignored
  descriptors "still use up the limit", and only NOTES.md says that they aren't in the pace.

These gaps, which the owner has accepted, still behave as described. These pass: a leak that stalls at 922 of
1,024, a batch of 55 every 55 rounds, `false & wait`, a leak behind a pool that shrinks as fast, and a hung
pipe server with another thread that reads. A leak over 256 folders that were already in use gets no verdict.
A renamed file goes to the step that renamed it.
