#!/bin/sh
# A pool in a leak's group is put down to its step only if it turns over after warm-up.
set -e
. "$(dirname "$0")/support/helpers.sh"

upload="upload=$client 'keep(\"d/upload\")'"

run 1 -s "$scripted_server" --step "browse=$client 'keep(\"d/pool\", round <= 16)'" --step "$upload"
says "^leaking +0 +36 +116 "
shares_are "80 left open by step upload, such as $here/d/upload" "36 open since warm-up or before"

run 1 -s "$scripted_server" \
  --step "browse=$client 'close_oldest(\"d/pool\", round > 16); keep(\"d/pool\")'" --step "$upload"
shares_are "80 left open by step upload, such as $here/d/upload" \
  "16 left open by step browse, such as $here/d/pool" \
  "20 open since warm-up or before"

# Warm-up is as it was finally doubled.
run 1 -s "$scripted_server" \
  --step "browse=$client 'keep(\"d/pool\", round <= 30)'" \
  --step "upload=$client 'keep(\"d/upload\", round >= 71)'"
says "^Counted 200 rounds, with 40 of them as warm-up"
says "^leaking +0 +30 +160 "
shares_are "130 left open by step upload, such as $here/d/upload" "30 open since warm-up or before"
