#!/bin/sh
# What one step opens and a later one closes is no leak, but it brings the limit nearer.
set -e
. "$(dirname "$0")/support/helpers.sh"

# session CODE OPENED LEAKED
session() {
  run "$1" -s "$scripted_server" \
    --step "login=$client 'keep(\"d/session\", $2)'" \
    --step "upload=$client 'keep(\"d/upload\", $3)'" \
    --step "logout=$client 'close_oldest(\"d/session\", $2)'"
}

session 1 3 1
says "^Leak: files in $here/d grow by 1 a round"
says "has 107 open after step upload, and will hit its limit of 1,024 in about 920 rounds"
shares_are "80 left open by step upload, such as $here/d/upload" "20 open since warm-up or before"

session 1 300 1
says "has 404 open after step upload, and will hit its limit of 1,024 in about 620 rounds"
shares_are "80 left open by step upload, such as $here/d/upload" "20 open since warm-up or before"

session 0 3 0
never_says "$here/d"
