#!/bin/sh
# There's no pass once a listener has gone, though every workload succeeds.
set -e
. "$(dirname "$0")/support/helpers.sh"

run 3 -s "$server deaf_after=30" -w "$client || true" --ready app.sock --start-timeout 2s
says "^Counted 100 rounds"
says "nothing that the server command started is listening"

# A listener beside the server is the server too, even if it gets no requests and exits with 0.
rm app.sock
admin="python3 -S '$support/odd_listener.py' as_admin"
run 3 -s "$admin & until [ -s admin.pid ]; do sleep 0.1; done; $child_server stop_admin=50" \
  -w "$client" --ready app.sock
says "^Counted 49 rounds"
says "^Stopped early: the server died\.$"
