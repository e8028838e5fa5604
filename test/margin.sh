#!/bin/sh
# Which processes are running out of descriptors, and what grew in them.
set -e
. "$(dirname "$0")/support/helpers.sh"

# One with 7 free is, and one with 8 isn't.
run 3 -s "ulimit -n 64; $server holding 53" -w "$client" --settle 100ms
says "is running out of descriptors \(57 open, of 64\)"
never_says "largest growth"
run 0 -s "ulimit -n 64; $server holding 52" -w "$client" --settle 100ms -n 30

# A worker whose limit is 0 isn't, and what it has open is still counted.
run 0 -s "$server sandboxed 2>/dev/null" -w "$client" -n 30
says "^steady +6 +6 +6 .* devices in /dev$"

run 3 -s "ulimit -n 1024; $server flood" -w "$client" --settle 100ms
says "^Counted 39 rounds"
says "is running out of descriptors \(979 open, of 1,024\)"
says "^Its largest growth is files in $here/d, from 0 to 975\.$"

run 3 -s "ulimit -n 1024; $server huge_pool" -w "$client"
says "^Its largest growth is files in $here/pool, from 0 to 980\.$"
never_says "^[Ll]eak"
