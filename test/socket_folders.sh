#!/bin/sh
# A connection is in the real folder that its listener is bound in.
set -e
. "$(dirname "$0")/support/helpers.sh"

mkdir -p srv/cache
in_srv="rm -f srv/cache/app.sock; $odd_listener"
srv_client="cd srv/cache && $client"

run 1 -s "$in_srv in_subfolder" -w "$srv_client" --ignore cache
leaks_are "Unix sockets in $here/srv/cache grow by 1 a round."
says "^Ignored 0 descriptors in $here/cache\.$"

run 0 -s "$in_srv in_subfolder" -w "$srv_client" --ignore srv/cache
ignored_after 100 "101 descriptors in $here/srv/cache."

run 0 -s "exec 2>/dev/null; $odd_listener bare_name" -w "$client" --ignore .
ignored_after 100 "101 descriptors in $here."

# Its path now leads to a folder that it isn't in.
mkdir cache
run 1 -s "$in_srv moved_on" -w "$srv_client" --ignore cache -n 30
leaks_are "Unix sockets grow by 1 a round."
