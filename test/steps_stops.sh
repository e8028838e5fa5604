#!/bin/sh
# A run stops at any step, and doesn't start if its steps are wrong.
set -e
. "$(dirname "$0")/support/helpers.sh"

check="check=$client 'assert round != 61'"

run 1 -s "$scripted_server" --step "upload=$client 'keep(\"d/upload\")'" --step "$check"
says "^Counted 60 rounds"
says "^Stopped early in step check: the workload failed \(exit code 1\)\.$"
says "^leaking +0 +20 +60 "
says "has 64 open, and"
shares_are "40 left open by step upload, such as $here/d/upload" "20 open since warm-up or before"

run 3 -s "$scripted_server" --step "upload=$client pass" --step "$check"
says "^Counted 60 rounds"
says "^Stopped early in step check: the workload failed \(exit code 1\)\.$"

run 3 -s "$scripted_server" \
  --step "login=$client 'keep(\"d/session\", 980)'" \
  --step "logout=touch logged-out; $client 'close_oldest(\"d/session\", 980)'"
says "^Counted 0 rounds"
says "^Stopped early in step login: .* \(984 open, of 1,024\)"
says "^Its largest growth is files in $here/d, from 0 to 980\.$"
[ ! -e logged-out ] || fail "logout ran"

run 3 -s "$pipe_server kept_open hang" --step "one=echo go > in.pipe" --step "two=echo go > in.pipe"
says "^Counted 1 round,"
says "^Stopped early in step two: the server isn't reading its requests\.$"

is_wrong() {
  run 2 -s "touch started" "$@"
  [ ! -e started ] || fail "the server started, for $*"
}

is_wrong --step true
is_wrong --step =true
is_wrong --step 'a b=true'
is_wrong --step 'a= '
is_wrong --step a=true --step a=true
is_wrong --step a=true -w true
is_wrong

run 0 -s "$scripted_server" --step 'a=X=1 true'
