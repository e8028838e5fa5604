#!/bin/sh
# A server's death is reported whatever started it, even if its worker goes on answering.
set -e
. "$(dirname "$0")/support/helpers.sh"

doomed="$child_server supervised kill_parent=50"
printf 'run:\n\t%s\n' "$doomed" >Makefile
printf '#!/bin/sh\n%s &\n' "$doomed" >start
chmod +x start

for line in "timeout 600 $doomed | tee log" "make run | tee log" "./start; sleep 600"; do
  run 3 -s "$line" -w "$client"
  says "^Counted 49 rounds"
  says "^Stopped early: the server died"
done

run 0 -s "timeout 600 $child_server supervised retire_after=10 | tee log" -w "$client" --settle 100ms -n 40
