#!/bin/sh
# However the shell line runs the server, its death is reported, and a worker's isn't taken for it.
set -e
. "$(dirname "$0")/support/helpers.sh"

# A client that comes as its worker dies may have to try again.
patient_client="$client || $client"

printf '#!/bin/sh\n"$@" | tee log\n' >start
chmod +x start

for line in 'SERVER' 'exec SERVER' 'SERVER | tee log' '(SERVER; true) | cat' 'SERVER; sleep 600' \
  'SERVER & sleep 600' 'while :; do SERVER; done' './start SERVER'; do
  before="${line%SERVER*}$child_server"
  after=${line#*SERVER}
  for death in orphan=5 crash=5; do
    run 3 -s "$before $death $after" -w "$client" -n 6
    says "the server died"
  done

  run 3 -s "$before supervised crash=5 $after" -w "$patient_client" -n 6
  says "^Counted 6 rounds"
  says "^1 process of the server's ended"
done

# Here the shell is the server, and what it runs only inherits its named pipe.
run 3 -s 'mkfifo requests; exec 3<>requests; sleep 0.5; cat <&3' -w 'sleep 0.2; echo >requests' -n 6
says "^Counted 6 rounds"
