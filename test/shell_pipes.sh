#!/bin/sh
# When a shell holds the named pipe, what takes the requests is the server, and a helper isn't.
set -e
. "$(dirname "$0")/support/helpers.sh"

fresh="ulimit -c 0; rm -f in; mkfifo in"
reader="python3 -S '$support/pipe_server.py' from_input"

for line in "while :; do $reader leak crash <>in; done" \
  "exec 3<>in; while :; do $reader leak crash <&3; done" \
  "exec 3<>in; while :; do timeout 600 $reader leak crash <&3 | tee log; done"; do
  run 3 -s "$fresh; $line" -w "echo go >in" --settle 100ms
  says "^Stopped early: the server died"
done

run 0 -s "$fresh; while :; do $reader <>in; done" -w "echo go >in" --settle 100ms -n 30
run 0 -s "$fresh; exec 3<>in; while read x <&3; do sleep 0.01; done" -w "echo go >in" --settle 100ms -n 30
run 0 -s "$fresh; exec 3<>in; sleep 0.5; cat <&3" -w "sleep 0.2; echo go >in" -n 30
run 0 -s "$fresh; exec 3<>in; sleep 1 & (sleep 1 &); cat <&3" -w "echo go >in" --settle 100ms -n 30

# Nor does the pipe of a server's log make its shell the server.
run 3 -s "$fresh; while :; do $child_server crash_after=10 2<>in; done" \
  -w "$client || { sleep 1; $client; }" --ready app.sock
says "^Stopped early: the server died"
