#!/bin/sh
# A leak that goes from 1 to 30 a round in round 89 keeps its forecast, and gets a warning.
set -e
. "$(dirname "$0")/support/helpers.sh"

run 1 -s "ulimit -n 1024; $server speed_up" -w "$client"
says "has 452 open, and will hit its limit of 1,024 in about 570 rounds"
says "^Sooner: process [0-9]+ \(python3\) has lately gained 30 a round, .* in about 19 rounds\.$"
