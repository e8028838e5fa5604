# Notes

## Open questions about the spec
- **How long is warm-up?** The spec doesn't say, and no test can tell a leak from a pool that is still
  filling when the run ends. Warm-up is the first fifth of the rounds unless `--warmup` says otherwise.
- **How slow a leak has to show?** One that adds nothing in the whole second half of the judged rounds
  looks just like a file that was opened once, and passes. More rounds find slower leaks.
- **What if the workload fails?** The spec names only the server's death. A workload that fails or
  hangs may not have exercised the server, so it ends the run too, with no pass.

## Rules that must always hold
1. A pool that fills during warm-up and then holds steady is never called a leak.
2. A slow real leak shows through noisy counts.
3. There is no pass if the server died, the run was cut short, or there were too few rounds to judge,
   and the report says which.
4. Every descriptor of the server and its workers is counted, in exactly one group, and nobody else's is.
5. Everything that the program started is stopped at the end, even after an interruption.
6. A forecast is about the process that holds the leak, and that process's own limit.
