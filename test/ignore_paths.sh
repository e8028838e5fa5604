#!/bin/sh
# How the path of an ignored folder is worked out.
set -e
. "$(dirname "$0")/support/helpers.sh"

browse="$client 'keep(\"cache/entry\")'"

run 0 -s "$scripted_server" -w "$browse" --ignore cache
ignored_after 100 "100 descriptors in $here/cache."
never_says "files in $here/cache"
cp report first_report
for path in ./cache/ nowhere/../cache "$here//cache"; do
  run 0 -s "$scripted_server" -w "$browse" --ignore "$path"
  cmp -s report first_report || fail "$path gives another report"
done

run 2 -s "touch started" -w true --ignore ''
[ ! -e started ] || fail "the server was started"
