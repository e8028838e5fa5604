#!/bin/sh
# However a socket's path is spelled, it's in the same folder as a file that's opened by that path.
set -e
. "$(dirname "$0")/support/helpers.sh"

run 3 -s "exec python3 -S '$support/speller.py'" -w "until [ -e done ]; do sleep 0.1; done" -n 1
says "^Counted 1 round"

# ends KIND prints the End and the folder of that kind's rows below ./top.
ends() {
  LC_ALL=C sed -En "s|^unjudged +[^ ]+ +[^ ]+ +([0-9]+) .* $1 in $here/top|\1 |p" report
}

[ "$(ends files | wc -l)" -ge 4 ] || fail "a folder has no files"
[ "$(ends files)" = "$(ends "Unix sockets")" ] || fail "the sockets aren't where the files are"
