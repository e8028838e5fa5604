#!/bin/sh
# Under a supervisor that has no socket, the child is the server. Under one that has, it's a worker.
set -e
. "$(dirname "$0")/support/helpers.sh"

run 3 -s "$server restarted crash_after=10" -w "$client || { sleep 1; $client; }"
says "^Stopped early: the server died\.$"
run 0 -s "$server supervised retire_after=10" -w "$client" --settle 100ms
