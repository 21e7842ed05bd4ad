#!/bin/sh
# Runs README.md's own steps for filling a drive, on awkward names whose copies are damaged.
. "$(dirname "$0")/helpers.sh"

# Each file is its own name, padded to 100 bytes.
new_backup
for name in 'a b' a '*' -n " it's \"Zoë\" "; do printf '%-100s' "<$name>" | upload "$name"; done
add_drive D1 9000
request_restore

cp -R "$contents" good
damage() {
  for name in "$@"; do change_first_byte "$(grep -lF "<$name>" "$contents"/*)"; done
}

# Filling the drive passes it, and puts just these files on it. Each name ends with a slash.
fills_with() {
  fill | grep -F '"status":"verified"'
  test "$(LC_ALL=C ls -A D1/files | tr '\n' /)" = "$1"
}

damage 'a b' '*' " it's \"Zoë\" "
fills_with -n/a/
test "$(wc -l < D1.sha256)" = 3  # The last is for the drive's own list.

damage a -n
fills_with ''

# The earlier list of damaged names mustn't delete files that have been mended.
cp good/* "$contents"
fills_with " it's \"Zoë\" /*/-n/a/a b/"
test ! -e D1.damaged
