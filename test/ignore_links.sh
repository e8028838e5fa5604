#!/bin/sh
# Symbolic links, odd names and every kind of descriptor in an ignored folder.
set -e
. "$(dirname "$0")/support/helpers.sh"

ln -s cache link
run 1 -s "$scripted_server" -w "$client 'keep(\"cache/entry\")'" --ignore link
leaks_are "files in $here/cache grow by 1 a round."
ignored_after 100 "0 descriptors in $here/link."

# A descriptor of the folder itself is in its parent.
run 1 -s "$scripted_server" --ignore cache -w "$client '
os.mkfifo(f\"cache/pipe{round}\"); open_file(f\"cache/pipe{round}\")
os.mkdir(f\"cache/folder{round}\"); os.open(f\"cache/folder{round}\", os.O_RDONLY)
socket.create_server(f\"cache/socket{round}\", family=socket.AF_UNIX).detach()
os.open(\"cache\", os.O_RDONLY)'"
leaks_are "folders in $here grow by 1 a round."
ignored_after 100 "300 descriptors in $here/cache."

# The current folder is the real one, however it was reached, and names needn't be UTF-8.
odd=$(printf 'odd\n\377')
mkdir -p "$odd/$odd"
ln -s "$odd" shortcut
cd shortcut
run 0 -s "$scripted_server" -w "$client 'keep(\"odd\\n\\udcff/entry\")'" --ignore "$odd" -n 30
says "^Ignored 30 descriptors in $here/odd"
