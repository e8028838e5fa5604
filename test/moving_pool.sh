#!/bin/sh
# A full pool that moves passes, whatever else grows.
set -e
. "$(dirname "$0")/support/helpers.sh"

run 0 -s "$scripted_server" -w "$client 'move_pool(round); round > 70 or keep(\"cache/f\")'"

run 1 -s "$scripted_server" -w "$client 'move_pool(round); keep(\"d/f\")'"
leaks_are "files in $here/d grow by 1 a round."
says "^Counted 400 rounds"
says "in about 420 rounds"
