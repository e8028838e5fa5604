#!/bin/sh
# Which step a leaked descriptor belongs to.
set -e
. "$(dirname "$0")/support/helpers.sh"

run 1 -s "$scripted_server" \
  --step "search=$client 'keep(\"d/search\")'" \
  --step "upload=$client 'keep(\"d/upload\", 2)'" \
  --step "purge=$client 'keep(\"d/purge\"); round % 10 or os.eventfd(0)'"
says "has 414 open, and will hit its limit of 1,024 in about 150 rounds"
shares_are "8 left open by step purge, such as anon_inode:[eventfd]" \
  "2 open since warm-up or before" \
  "160 left open by step upload, such as $here/d/upload" \
  "80 left open by step search, such as $here/d/search" \
  "80 left open by step purge, such as $here/d/purge" \
  "80 open since warm-up or before"

# Deleting its file doesn't make it another descriptor.
run 1 -s "$scripted_server" \
  --step "upload=$client 'keep(\"cache/entry\")'" \
  --step "purge=$client 'delete_newest(\"cache/entry\")'"
says "^Leak: deleted files in $here/cache grow"
shares_are "80 left open by step upload, such as $here/cache/entry (deleted)" \
  "20 open since warm-up or before"

# Another file under the same number is one.
run 1 -s "$scripted_server" \
  --step "login=$client 'session = open_file(\"d/session\")'" \
  --step "logout=$client 'os.close(session); assert open_file(\"d/audit\") == session'"
says "has 104 open, and"
shares_are "80 left open by step logout, such as $here/d/audit" "20 open since warm-up or before"
