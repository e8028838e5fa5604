#!/bin/sh
# A full pool passes as it moves out of 200 ignored folders, with one file in each.
set -e
. "$(dirname "$0")/support/helpers.sh"

run 0 -s "$step_server" -w "$ask 'move_pool(round, \"jobs/j{}\")'" --ignore jobs
says "^Counted 400 rounds"
says "^Ignored 0 descriptors in $here/jobs\.$"
