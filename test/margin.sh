#!/bin/sh
# Which processes are running out of descriptors.
set -e
. "$(dirname "$0")/support/helpers.sh"

# One with 7 free is, and one with 8 isn't.
run 3 -s "ulimit -n 64; $server holding 53" -w "$client" --settle 100ms
says "is running out of descriptors \(57 open, of 64\)"
run 0 -s "ulimit -n 64; $server holding 52" -w "$client" --settle 100ms -n 30

# A worker whose limit is 0 isn't, and what it has open is still counted.
run 0 -s "$server sandboxed 2>/dev/null" -w "$client" -n 30
says "^steady +6 +6 +6 .* devices in /dev$"
