#!/bin/sh
# A pool that one step moves only puts off the leak of another.
set -e
. "$(dirname "$0")/support/helpers.sh"

run 1 -s "$scripted_server" --step "rotate=$client 'move_pool(round)'" --step "upload=$client 'keep(\"d/upload\")'"
says "^Counted 400 rounds"
leaks_are "files in $here/d grow by 1 a round."
says "has 604 open, and will hit its limit of 1,024 in about 420 rounds"
shares_are "320 left open by step upload, such as $here/d/upload" "80 open since warm-up or before"
