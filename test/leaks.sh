#!/bin/sh
# Real servers that leak, and that don't.
set -e
. "$(dirname "$0")/support/helpers.sh"
client="until [ -S app.sock ]; do sleep 0.1; done; $client"

# The spec's example.
run 1 -s "ulimit -n 1024; $server pool cache" -w "$client"
says "^Leak: deleted files in $here/cache grow by 2 a round"
says "has 224 open, and will hit its limit of 1,024 in about 400 rounds"
says "^steady +0 +20 +20 .* files in $here/pool$"
rm app.sock

run 0 -s "$server pool" -w "$client" -n 30
says "^PASS"
rm app.sock

# A worker is still watched, and stopped, after it has detached itself.
run 1 -s "$server detached cache" -w "$client" -n 30
says "^Leak: deleted files in $here/cache grow by 2 a round"
rm app.sock

run 1 -s "$server everything" -w "$client" -n 30
for group in "files in $here/jobs/\*" "files in $here/odd[^/]*" "named pipes in $here" \
  "folders in $here" "devices in /dev" eventfds "memory files" "TCP sockets"; do
  says "^Leak: $group grow by 1 a round"
done
says "^Leak: pipes grow by 2 a round"
says "^Leak: Unix sockets grow by 2 a round"
