#!/bin/sh
# A workload that only writes to a named pipe doesn't get ahead of the server.
set -e
. "$(dirname "$0")/support/helpers.sh"

run 3 -s "$pipe_server kept_open leak hang" -w "echo go >in.pipe"
says "^Stopped early: the server isn't reading its requests\.$"

run 1 -s "$pipe_server kept_open leak slow" -w "echo go >in.pipe" -n 30 --settle 100ms
says "^Leak: files in $here/d grow by 1 a round"

# This server would notice if anyone else opened its pipe to write, or took a request.
rm in.pipe
run 0 -s "$pipe_server reopened" -w "echo go >in.pipe" --ready in.pipe
