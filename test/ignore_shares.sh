#!/bin/sh
# Ignored descriptors are no part of a merged row, or of a step's share.
set -e
. "$(dirname "$0")/support/helpers.sh"

work="$client 'os.makedirs(f\"jobs/j{round}\", exist_ok=True); keep(f\"jobs/j{round}/f\")'"

run 1 -s "$scripted_server" -w "$work" --ignore jobs/j7
says "^leaking +0 +19 +99 .* files in $here/jobs/\*$"
ignored_after 100 "1 descriptor in $here/jobs/j7."

run 1 -s "$scripted_server" -w "$work" --ignore 'jobs/*'
says "^leaking +0 +20 +100 .* files in $here/jobs/\*$"
ignored_after 100 "0 descriptors in $here/jobs/*."

run 0 -s "$scripted_server" -w "$work" --ignore jobs
ignored_after 100 "100 descriptors in $here/jobs."

run 1 -s "$scripted_server" --ignore cache \
  --step "browse=$client 'keep(\"cache/entry\")'" \
  --step "upload=$client 'keep(\"d/upload\", 2)'"
leaks_are "files in $here/d grow by 2 a round."
shares_are "160 left open by step upload, such as $here/d/upload" "40 open since warm-up or before"
ignored_after 100 "100 descriptors in $here/cache."
