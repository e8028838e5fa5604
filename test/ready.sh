#!/bin/sh
# The first round waits until a client can reach the server.
set -e
. "$(dirname "$0")/support/helpers.sh"

# This server binds its socket a second before it listens.
run 3 -s "$server slow_start" -w "$client" -n 1
says "^Counted 1 round"
