#!/bin/sh
# With --ready and a socket, there are no rounds unless a watched process listens.
set -e
. "$(dirname "$0")/support/helpers.sh"

# This server is started by someone else, once the server command asks for it.
env -u STARTED_BY timeout 600 sh -c "until [ -e begin ]; do sleep 0.1; done; $server cache" &
outsider=$!
trap 'kill $outsider' EXIT

run 3 -s "touch begin; exec sleep 600" -w "$client" --ready app.sock --start-timeout 5s
says "^Counted 0 rounds"
says "nothing that the server command started is listening"
[ ! -e cache ] || fail "the server got a request"
sh -c "$client" || fail "the server was stopped"

mkdir odd
cd odd
datagram="python3 -S -c 'import socket as s; s.socket(s.AF_UNIX, s.SOCK_DGRAM).sendto(b\"go\", \"app.sock\")'"

run 0 -s "$odd_listener renamed" -w "$client" --ready app.sock -n 30
run 0 -s "$odd_listener datagrams" -w "$datagram" --ready app.sock -n 30
run 1 -s "$odd_listener in_thread" -w "$client" --ready app.sock -n 30
says "^Leak: Unix sockets.* grow by 1 a round"
