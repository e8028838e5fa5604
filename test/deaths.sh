#!/bin/sh
# The server's death is reported even if the shell that runs it carries on.
set -e
. "$(dirname "$0")/support/helpers.sh"

run 3 -s "${server#exec} orphan | tee log" -w "$client" -n 30
says "the server died"
