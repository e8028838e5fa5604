#!/bin/sh
# A socket is in the real folder that it's bound in, however its path was spelled.
set -e
. "$(dirname "$0")/support/helpers.sh"

mkdir cache run
ln -s ../run cache/link
ln -s cache link

run 1 -s "$scripted_server" -w "$client 'bind(f\"$here/cache/link/s{round}\")'" --ignore cache
leaks_are "Unix sockets in $here/run grow by 1 a round."
ignored_after 100 "0 descriptors in $here/cache."

work="$client 'bind(f\"$here/link/s{round}\")'"
run 0 -s "$scripted_server" -w "$work" --ignore cache
ignored_after 100 "100 descriptors in $here/cache."
rm cache/s*
run 1 -s "$scripted_server" -w "$work" --ignore link
ignored_after 100 "0 descriptors in $here/link."

run 1 -s "$scripted_server" -w "$client 'os.mkdir(f\"j{round}\"); bind(f\"j{round}/ctl.sock\")'"
leaks_are "Unix sockets in $here/* grow by 1 a round."
says "^Counted 100 rounds"
