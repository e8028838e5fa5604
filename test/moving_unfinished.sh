#!/bin/sh
# A pool that's still moving at the last judgment gets no verdict, unless its folder is refilled.
set -e
. "$(dirname "$0")/support/helpers.sh"

run 3 -s "$scripted_server" -w "$client 'move_pool(round)'" --max-rounds 100
says "^Counted 100 rounds"
says "^Unclear: files in $here/old may"
says "^Unclear: files in $here/spool may"
never_says "^Leak"

# This server holds more in every round.
run 1 -s "$scripted_server" -w "$client 'move_pool(round); round == 1 or keep(\"spool/new\")'"
says "^Counted 100 rounds"
leaks_are "files in $here/old grow by 1 a round."
says "has 303 open, and will hit its limit of 1,024 in about 720 rounds"
