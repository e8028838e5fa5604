#!/bin/sh
# Real servers that leak, and that don't.
set -e
. "$(dirname "$0")/support/helpers.sh"

# The spec's example.
run 1 -s "ulimit -n 1024; $server pool cache" -w "$client"
says "^Leak: deleted files in $here/cache grow by 2 a round"
says "has 224 open, and will hit its limit of 1,024 in about 400 rounds"
says "^steady +0 +20 +20 .* files in $here/pool$"

run 0 -s "$server pool" -w "$client" -n 30
says "^PASS"

# A worker is still watched, and stopped, after it has detached itself.
run 1 -s "$server detached cache" -w "$client" -n 30
says "^Leak: deleted files in $here/cache grow by 2 a round"

run 1 -s "$server everything" -w "$client" -n 30
for group in "files in $here/jobs/\*" "files in $here/odd[^/]*" "named pipes in $here" \
  "folders in $here" "devices in /dev" eventfds "memory files" "TCP sockets"; do
  says "^Leak: $group grow by 1 a round"
done
says "^Leak: pipes grow by 2 a round"
says "^Leak: Unix sockets grow by 2 a round"

# The socket of an earlier run is still there, and doesn't mean that this server is ready.
run 0 -s "sleep 1; $server pool" -w "$client" -n 30 --ready app.sock

# A server behind a named pipe, which is a shell that keeps a new descriptor for each line.
run 1 --ready requests -n 30 -w 'echo go >requests' -s 'mkfifo requests
  exec bash -c "exec 3<>requests; while read -r _ <&3; do exec {kept}</dev/zero; done"'
says "^Leak: devices in /dev grow by 1 a round"
