#!/bin/sh
# What closes elsewhere doesn't put off a leak that it can't account for.
set -e
. "$(dirname "$0")/support/helpers.sh"

mkdir a b
run 1 -s "$scripted_server" --ignore cache -w "$client '
import random; random.seed(round)
close_oldest(\"cache/f\", len(held[\"cache/f\"])); keep(\"cache/f\", random.randint(0, 200))
round % 10 or keep(\"d/f\")'"
leaks_are "files in $here/d grow by 1 every 10 rounds."
says "^Counted 100 rounds"

run 1 -s "$scripted_server" -w "$client 'keep(\"a/f\", 2); round > 1 or keep(\"b/f\", 100); round % 2 or close_oldest(\"b/f\")'"
leaks_are "files in $here/a grow by 2 a round."
says "^Counted 100 rounds"
says "has 254 open, and will hit its limit of 1,024 in about 390 rounds"
