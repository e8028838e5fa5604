#!/bin/sh
# How the path of an ignored folder is worked out.
set -e
. "$(dirname "$0")/support/helpers.sh"

browse="$ask 'keep(\"cache/entry\")'"

run 0 -s "$step_server" -w "$browse" --ignore cache
ignored_are "100 descriptors in $here/cache."
if grep -q "files in $here/cache" report; then fail "the cache has a row"; fi
cp report first_report
for path in ./cache/ nowhere/../cache "$here//cache"; do
  run 0 -s "$step_server" -w "$browse" --ignore "$path"
  cmp -s report first_report || fail "$path gives another report"
done

run 2 -s "touch started" -w true --ignore ''
[ ! -e started ] || fail "the server was started"
