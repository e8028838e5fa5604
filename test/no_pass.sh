#!/bin/sh
# Runs that mustn't pass, though they show no leak.
set -e
. "$(dirname "$0")/support/helpers.sh"

# This leak would be level at the limit for all of the judged rounds.
run 3 -s "ulimit -n 64; $server careless" -w "$client"
says "is running out of descriptors"

run 3 -s "$server pool" -w "$client" -n 5
says "^Too few rounds to judge"

run 3 -s "$server crash=35" -w "$client" -n 40
says "^Counted 34 rounds"
says "the server died \(killed by SIGKILL\)"

run 3 -s "no-such-server" -w "$client"
says "the server died \(exit code 127\)"

run 3 -s "$server &" -w "$client"
says "It has to stay in the foreground"

# The exit code is cat's. This server did stay in the foreground.
run 3 -s "$child_server crash=30 | cat" -w "$client"
says "^Stopped early: the server died \(exit code 0\)\.$"

# The server dies while its client waits at a named pipe.
run 3 -s "mkfifo requests; sleep 2; exit 7" -w "echo go >requests" --ready requests
says "the server died \(exit code 7\)"

run 3 -s "sleep 600" -w "$client" --ready missing.sock --start-timeout 200ms
says "the server didn't become ready"

run 3 -s "$server" -w "exit 4"
says "the workload failed \(exit code 4\)"

# A client in the background is part of its round.
run 3 -s "$server" -w "sleep 600 &" --workload-timeout 500ms
says "the workload was still running after 500ms"

run 2 -s "$server" -w "$client" -n 0
run 2 -s "$server" -w "$client" --max-rounds 99
run 2 -s " " -w "$client"
