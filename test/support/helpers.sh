# Helpers for the scripts in test/, which start in an empty folder.
support=$(cd "$(dirname "$0")/support" && pwd)
server="exec python3 -S '$support/server.py'"
pipe_server="rm -f in.pipe; exec python3 -S '$support/pipe_server.py'"
odd_listener="rm -f app.sock; exec python3 -S '$support/odd_listener.py'"
client="python3 -S '$support/client.py'"
step_server="rm -f app.sock; ulimit -n 1024; exec python3 -S '$support/step_server.py'"
# A run has hundreds of steps, so they skip any slow wrapper that stands for python3.
python="'$(python3 -S -c 'import sys; print(sys.executable)')' -S"
ask="$python '$support/step_client.py'"
here=$(pwd -P)

fail() {
  echo "FAILED: $*" >&2
  cat report errors >&2
  exit 1
}

# run CODE ARGUMENT... runs the program, and expects that exit code.
run() {
  expected=$1
  shift
  code=0
  "$PROGRAM" --settle 10ms "$@" >report 2>errors || code=$?
  [ "$code" = "$expected" ] || fail "exit code $code and not $expected, for $*"
  nothing_is_left
}

says() {
  grep -Eq -- "$1" report || fail "the report doesn't say: $1"
}

# shares_are LINE... expects just these lines under the leaks, but for the number in a file's name.
shares_are() {
  found=$(sed -En '/^  ([0-9]|One of them)/ { s/^  //; s/[0-9]+( \(deleted\))?$/\1/; p }' report)
  [ "$found" = "$(printf '%s\n' "$@")" ] || fail "the shares aren't: $*"
}

# leaks_are LINE... expects just these lines after "Leak: ".
leaks_are() {
  [ "$(grep '^Leak: ' report)" = "$(printf 'Leak: %s\n' "$@")" ] || fail "the leaks aren't: $*"
}

# ignored_are LINE... expects these lines after "Ignored ", and no others between 100 rounds and the verdict.
ignored_are() {
  found=$(sed -n '/^Counted 100 rounds/,$p' report | sed '1d; $d')
  [ "$found" = "$(printf 'Ignored %s\n' "$@")" ] || fail "the ignored lines aren't: $*"
}

# Everything that the program starts inherits the mark, which this shell itself doesn't show.
export STARTED_BY="fdwatch-test-$$"
leftovers() {
  env -u STARTED_BY grep -lsaFxz "STARTED_BY=$STARTED_BY" /proc/[0-9]*/environ || true
}

nothing_is_left() {
  [ -z "$(leftovers)" ] || fail "still running: $(leftovers)"
}
