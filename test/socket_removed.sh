#!/bin/sh
# A socket whose file is gone keeps its folder only if its path spells that out.
set -e
. "$(dirname "$0")/support/helpers.sh"

mkdir run

run 0 -s "$scripted_server" -w "$client 'path = f\"$here/run/s{round}\"; bind(path); os.unlink(path)'" --ignore run
ignored_after 100 "100 descriptors in $here/run."

run 1 -s "$scripted_server" -w "$client 'path = f\"run/s{round}\"; bind(path); os.unlink(path)'" --ignore run
leaks_are "Unix sockets grow by 1 a round."
ignored_after 100 "0 descriptors in $here/run."
