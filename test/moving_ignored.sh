#!/bin/sh
# A full pool that moves passes, whichever folders are ignored.
set -e
. "$(dirname "$0")/support/helpers.sh"

run 0 -s "$scripted_server" -w "$client 'move_pool(round); keep(\"cache/f\")'" --ignore cache --ignore spool
run 0 -s "$scripted_server" -w "$client 'move_pool(round); round != 50 or keep(\"spool/f\")'" --ignore spool
