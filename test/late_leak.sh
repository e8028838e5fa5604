#!/bin/sh
# A leak of one a round from round 70 is unclear after 100 rounds, and has 890 left after 200.
set -e
. "$(dirname "$0")/support/helpers.sh"

run 1 -s "ulimit -n 1024; $server late" -w "$client"
says "^Counted 200 rounds, with 40 of them as warm-up"
says "^Leak: files in $here/late grow by 1 a round"
says "has 134 open, and will hit its limit of 1,024 in about 890 rounds"
