# Helpers for the scripts in test/, which start in an empty folder.
support=$(cd "$(dirname "$0")/support" && pwd)
here=$(pwd -P)

# These are shell lines. Most servers replace their shell, so that its descriptors aren't counted.
# A child_server has no exec, so it can follow a wrapper, or leave its shell running.
child_server="python3 -S '$support/server.py'"
server="exec $child_server"
scripted_server="rm -f app.sock; ulimit -n 1024; exec python3 -S '$support/scripted_server.py'"
pipe_server="rm -f in.pipe; exec python3 -S '$support/pipe_server.py'"
odd_listener="rm -f app.sock; exec python3 -S '$support/odd_listener.py'"

# A run has hundreds of requests, so the client skips any slow wrapper that stands for python3.
client="'$(python3 -S -c 'import sys; print(sys.executable)')' -S '$support/client.py'"

fail() {
  echo "FAILED: $*" >&2
  cat report errors >&2
  exit 1
}

# run CODE ARGUMENT... runs the program, and expects that exit code.
run() {
  expected=$1
  shift
  code=0
  "$PROGRAM" --settle 10ms "$@" >report 2>errors || code=$?
  [ "$code" = "$expected" ] || fail "exit code $code and not $expected, for $*"
  nothing_is_left
}

says() {
  grep -Eq -- "$1" report || fail "the report doesn't say: $1"
}

never_says() {
  if grep -Eq -- "$1" report; then fail "the report says: $1"; fi
}

# shares_are LINE... expects just these lines under the leaks, but for the number in a file's name.
shares_are() {
  found=$(sed -En '/^  ([0-9]|One of them)/ { s/^  //; s/[0-9]+( \(deleted\))?$/\1/; p }' report)
  [ "$found" = "$(printf '%s\n' "$@")" ] || fail "the shares aren't: $*"
}

# leaks_are LINE... expects just these lines after "Leak: ".
leaks_are() {
  [ "$(grep '^Leak: ' report)" = "$(printf 'Leak: %s\n' "$@")" ] || fail "the leaks aren't: $*"
}

# ignored_after ROUNDS LINE... expects that many rounds, and then these lines after "Ignored ", with
# no others before the verdict.
ignored_after() {
  found=$(sed -n "/^Counted $1 rounds/,\$p" report | sed '1d; $d')
  shift
  [ "$found" = "$(printf 'Ignored %s\n' "$@")" ] || fail "the ignored lines aren't: $*"
}

# Everything that the program starts inherits the mark, which this shell itself doesn't show.
export STARTED_BY="fdwatch-test-$$"
leftovers() {
  env -u STARTED_BY grep -lsaFxz "STARTED_BY=$STARTED_BY" /proc/[0-9]*/environ || true
}

nothing_is_left() {
  [ -z "$(leftovers)" ] || fail "still running: $(leftovers)"
}
