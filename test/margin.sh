#!/bin/sh
# Which processes are running out of descriptors.
set -e
. "$(dirname "$0")/support/helpers.sh"

# A worker whose limit is 0 isn't, and what it has open is still counted.
run 0 -s "$server sandboxed 2>/dev/null" -w "$client" -n 30
says "^steady +6 +6 +6 .* devices in /dev$"
