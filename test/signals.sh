#!/bin/sh
# Whatever ends the program, nothing that it started is left: not even a worker or a client that has
# left the session and ignores SIGTERM.
set -e
. "$(dirname "$0")/support/helpers.sh"

# within_20s COMMAND... waits for the command to succeed.
within_20s() {
  for _ in $(seq 200); do
    if "$@"; then return; fi
    sleep 0.1
  done
  fail "timed out waiting for: $*"
}

all_are_gone() { [ -z "$(leftovers)" ]; }

# interrupt CODE SIGNAL... sends the signals during the first round, and expects that exit code.
interrupt() {
  expected=$1
  shift
  rm -f working
  stubborn="setsid sh -c 'trap \"\" TERM; : >working; sleep 600' & sleep 600"

  # A shell starts a background job with SIGINT ignored.
  env --default-signal=INT "$PROGRAM" -s "$server detached" -w "$stubborn" >report 2>errors &
  program=$!
  within_20s test -e working
  [ "$(leftovers | wc -l)" -ge 5 ] || fail "the check for leftovers doesn't see them"
  for signal in "$@"; do
    kill -s "$signal" $program
    sleep 0.5
  done
  code=0
  wait $program || code=$?
  [ "$code" = "$expected" ] || fail "exit code $code and not $expected, after $*"
}

for case in "130 INT" "143 TERM" "129 HUP"; do
  interrupt $case
  nothing_is_left
  says "the run was interrupted"
  says "^NO VERDICT"
done

# These end the program at once, and the rest follow it.
for case in "130 INT INT" "137 KILL"; do
  interrupt $case
  within_20s all_are_gone
done

# SIGQUIT is handled too, and the rounds before it are reported.
ulimit -c 0
env --default-signal=QUIT "$PROGRAM" -s "$server stall=10" -w "$client" >report 2>errors &
program=$!
within_20s test -e stalled
kill -s QUIT $program
code=0
wait $program || code=$?
[ "$code" = 131 ] || fail "exit code $code and not 131, after QUIT"
nothing_is_left
says "^Counted 9 rounds"
says "^Stopped early: the run was interrupted\.$"
says "^NO VERDICT"
