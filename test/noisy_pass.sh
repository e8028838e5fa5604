#!/bin/sh
# The same pool and noise as in noisy_leak.sh, without the leak.
set -e
. "$(dirname "$0")/support/helpers.sh"

run 0 -s "$server pool noise" -w "$client"
