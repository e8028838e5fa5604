#!/bin/sh
# Twenty thousand descriptors are counted while others come and go, along with their processes.
set -e
. "$(dirname "$0")/support/helpers.sh"

# These are too few rounds to judge, so the outcome does not depend on the noise.
run 3 -s "exec python3 -S '$support/crowd.py'" -w true -n 20 --settle-timeout 300ms
says "^Counted 20 rounds"
says "^unjudged( +20,[01][0-9][0-9]){3} .* files in $here/data$"
never_says "^Stopped early"

# The same with steps, where each descriptor is followed from count to count.
rm -r data app.sock
run 3 -s "exec python3 -S '$support/crowd.py'" --step a=true --step b=true -n 5 --settle-timeout 300ms
says "^Counted 5 rounds"
says "^unjudged( +20,[01][0-9][0-9]){3} .* files in $here/data$"
never_says "^Stopped early"

# The same with a thousand ignored folders, of which the last has them all.
rm -r data app.sock
run 3 -s "exec python3 -S '$support/crowd.py'" -w true -n 5 --settle-timeout 300ms \
  $(seq -f --ignore=data/%g 999) --ignore data
says "^Counted 5 rounds"
says "^Ignored 20,[01][0-9][0-9] descriptors in $here/data\.$"
[ "$(grep -c "^Ignored 0 descriptors" report)" = 999 ] || fail "a folder has no line"
never_says "files in $here/data$"
