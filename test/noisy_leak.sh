#!/bin/sh
# Up to five files are in use at each count, in the same folder as a leak of one in ten rounds.
set -e
. "$(dirname "$0")/support/helpers.sh"

run 1 -s "$server pool noise drip" -w "$client"
says "^Leak: files in $here/spool grow by 1 every (8|9|10|11|12) rounds"
says "^steady .* files in $here/pool$"
