#!/bin/sh
# A full pool passes as it moves out of 200 ignored folders, with one file in each.
set -e
. "$(dirname "$0")/support/helpers.sh"

run 0 -s "$scripted_server" -w "$client 'move_pool(round, \"jobs/j{}\")'" --ignore jobs
ignored_after 400 "0 descriptors in $here/jobs."
