#!/bin/sh
# The first round begins once a client can reach the server: no sooner, and with no timeout.
set -e
. "$(dirname "$0")/support/helpers.sh"

# The server's errors go to a named pipe, which is no way in.
mkfifo log
exec 3<>log

for way in stream seqpacket dgram fifo; do
  for ready in "" "--ready door"; do
    rm -f door reachable
    run 3 -s "exec python3 -S '$support/slow_starter.py' $way 2>log" -w "test -e reachable" -n 1 $ready
    says "^Counted 1 round"
    [ ! -s errors ] || fail "a warning, for $way $ready"
  done
done
