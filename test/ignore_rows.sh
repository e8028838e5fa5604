#!/bin/sh
# What's left to judge, and to report, beside ignored folders.
set -e
. "$(dirname "$0")/support/helpers.sh"

mkdir -p cache/a/b cache2
work="$client 'keep(\"cache/f\"); keep(\"cache/a/b/f\"); delete_newest(\"cache/a/b/f\"); keep(\"cache2/f\")'"

run 1 -s "$scripted_server" -w "$work" --ignore cache
leaks_are "files in $here/cache2 grow by 1 a round."
says "^leaking +0 +20 +100 .* files in $here/cache2$"
ignored_after 100 "200 descriptors in $here/cache."

run 0 -s "$scripted_server" -w "$work" --ignore cache/a --ignore cache --ignore cache2 --ignore cache/a/b
ignored_after 100 "100 descriptors in $here/cache/a." "100 descriptors in $here/cache." \
  "100 descriptors in $here/cache2." "0 descriptors in $here/cache/a/b."

# A cache that fills late doubles the rounds, unless it's ignored.
work="$client 'round > 70 or keep(\"cache/f\")'"
run 0 -s "$scripted_server" -w "$work"
says "^Counted 200 rounds"
run 0 -s "$scripted_server" -w "$work" --ignore cache
ignored_after 100 "70 descriptors in $here/cache."
