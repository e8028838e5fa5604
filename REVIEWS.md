# Reviews

## 2027-01-07, of 54a6eaa (`--ignore`)
Tried on real servers, with `--settle 5ms`:
- **Ignored folders:** most of the ticket's cases; names with commas, dashes, line breaks or bytes that aren't
  UTF-8, in the current folder too; links; each kind of descriptor; steps; a death, a full process and an
  unread pipe; 15,000 descriptors with 1,000 ignored folders.
- **Stopping:** eight signals, three of them to the process group too, a second Ctrl-C and `nohup`, with
  detached and stopped workers. Nothing was left running.
- **Speed:** 10,000 descriptors without `--ignore` take as long as before the ticket, with the same findings.

The noise table in README.md wasn't measured again. Below, the current folder is `/tmp/app`, and the
workload is one request.

### Bugs, worst first
1. **`--ignore` doesn't go by a Unix socket's real folder, so a leak outside it passes.** The ticket says
   "descriptors of every kind", "by a descriptor's real folder", and that links aren't followed.
   - `cache/link` is a symbolic link to `../run`. Each round, the server binds and keeps
     `/tmp/app/cache/link/sN`. The sockets are in `run`, so `--ignore cache` should exit 1, with 0 ignored,
     as it does for files opened by that path. It gave exit 0, "Ignored 100 descriptors in /tmp/app/cache."
   - The server changes to `srv`, listens on `cache/app.sock`, and keeps every connection. They're in
     `srv/cache`, so `--ignore cache` should exit 1. It gave exit 0, "Ignored 101 descriptors in
     /tmp/app/cache.", a folder that doesn't exist. `--ignore srv/cache` should pass, and gave exit 1, with
     0 ignored. NOTES.md has this rule, but neither the ticket nor README.md allows it.
   - `link` leads to `cache`, and the server binds and keeps `/tmp/app/link/sN`. README.md says to name
     the folder that a link leads to, so `--ignore cache` should pass. It gave exit 1, with 0 ignored.
     `--ignore link` ignored 100, where the ticket's case 7 has 0.
2. **A full pool that moves is called a leak if anything else is growing.** No `--ignore` is needed. The
   server opens 200 files in `spool` in round 1, and in each later round renames one into `old`, until none
   is left. SPEC.md and rule 1 of NOTES.md say that this pool is never a leak, and alone it passes.
   - It also opens a file in `cache` in each of rounds 1 to 70, which passes alone too. Nothing leaks, so it
     should pass. It gave exit 1 after 100 rounds, "Leak: files in /tmp/app/old grow by 1 a round."
   - In place of that, it leaks one file a round in `d`. The one leak should be `d`, with 720 rounds left.
     It called both `d` and `old` leaks, and forecast about 360.
3. **A leak of sockets in new folders is never found if their paths are relative.** In round N the server makes
   `jN`, and binds and keeps `jN/ctl.sock`. NOTES.md makes eight or more such folders one group, so this
   should exit 1 after 100 rounds, as it does for `./jN/ctl.sock`. It ran 800 rounds and gave exit 3, with a
   row for each folder, in a report of over 1,100 lines.
4. **Sockets lose their kind and folder once the server's main thread has exited.** A C server, run with
   `exec`, listens on `/tmp/app/run/app.sock`, starts a thread that keeps every connection, and calls
   `pthread_exit` in `main`. `--ignore run` should pass with 101 ignored, as it does with `pthread_join`.
   It gave exit 1, "Leak: other sockets grow by 1 a round.", and 0 ignored.

### Named gaps, for the owner to decide
- **Ignoring one more folder can turn a pass into a leak.** Take the pool of bug 2, and a `cache` that gains a
  file in every round. `--ignore cache` passes. Adding `--ignore spool` gives exit 1, for `old`. So does
  `--ignore spool` alone, if just one other file is opened there in round 50. README.md only warns of "a pool
  whose size varies", and this one's doesn't. See the open question in NOTES.md.
- **The price of that exception.** An ignored pool of 900 closes one file a round, while `d` leaks one. By the
  ticket, the remaining rows decide, which is exit 1 after 100 rounds. It took 800, and gave exit 3.
- **A socket with a bare name can't be ignored.** A server keeps every connection to `app.sock`, the ticket's own
  socket. `--ignore .` gives exit 1, with 0 ignored. README.md says "every kind", with no warning.
- **A forecast leaves out ignored growth.** With one file a round in an ignored `cache`, and one in `d`, it says
  820 rounds, with no "Sooner" line. If the cache goes on filling there are 410. README.md says that ignored
  descriptors "still use up the limit", and only NOTES.md says that they aren't in the pace.

These gaps, which the owner has accepted, still behave as described. These pass: a leak that stalls at 922 of
1,024, a batch of 55 every 55 rounds, `false & wait`, a leak behind a pool that shrinks as fast, and a hung
pipe server with another thread that reads. A leak over 256 folders that were already in use gets no verdict.
A renamed file goes to the step that renamed it.
