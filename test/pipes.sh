#!/bin/sh
# However the server reads its named pipe, a round is counted exactly if its request was read.
set -e
. "$(dirname "$0")/support/helpers.sh"

for way in kept_open opened_late polled in_worker beside_busy_worker beside_idle_doors; do
  run 3 -s "$pipe_server $way leak hang" -w "echo go >in.pipe" -n 4
  says "^Counted 3 rounds"
  says "the server isn't reading its requests"

  for pace in "" slow; do
    run 3 -s "$pipe_server $way leak $pace" -w "echo go >in.pipe" -n 4 --settle 100ms
    says "^Counted 4 rounds"
    says "^unjudged +0 +0 +4 +▁▂▃▄▅ +files in $here/d$"
  done
done

# What a server writes to a named pipe of its own isn't a request, though nobody reads it.
# Without --ready, that pipe would make it look ready before its socket is there.
mkfifo log
run 0 -s "$server log 2<>log" -w "$client" -n 30 --ready app.sock
