#!/bin/sh
# If all of a drive's files are damaged on the server, its list is empty, and Ann's check passes it.
. "$(dirname "$0")/helpers.sh"

# On a full drive, an empty list fits while its only file is damaged.
begin
printf 'the only file' | upload 'a  D1/b'
add_drive D1 512
request_restore
stored=$(grep -lF 'the only file' "$contents"/*)
printf 'The only file' > "$stored"
archive | tar -x  # A pass would make the mark final.
test -f D1/drive-1.sha256
test ! -s D1/drive-1.sha256
ann_finds received

# Once that's mended there's no room for a list, which Ann's check doesn't need.
printf 'the only file' > "$stored"
fill
test ! -e D1/drive-1.sha256
guards ann_finds 'files/a  D1/b'

# If both files are damaged, there's nothing to miss, and the drive is delivered.
two_files
for text in abc def; do printf xyz > "$(grep -lx "$text" "$contents"/*)"; done
fill
ship
check
test ! -s fetched.sha256
test "$(status)" = delivered
