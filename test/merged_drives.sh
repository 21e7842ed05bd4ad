#!/bin/sh
# In a folder that has all of a restore's drives, each drive's own list still answers for that drive.
. "$(dirname "$0")/helpers.sh"

new_backup
letters 6000 t | upload work/tax
letters 6000 b | upload music/b
letters 6000 a | upload photos/a
for number in 1 2 3; do add_drive "D$number" 8000; done
request_restore '"work"'
for number in 1 2 3; do
  archive "$number" | tar -xv > "members$number"
  sha256sum --strict -c "D$number.sha256"
  cp -R "D$number/." merged
done
test "$(tr '\n' ' ' < members1)" = 'D1/files/work/tax D1/drive-1.sha256 D1.sha256 '

passing() (
  cd merged
  for number in 1 2 3; do
    if sha256sum --status -c "drive-$number.sha256"; then printf %s "$number"; fi
  done
)
test "$(passing)" = 123
change_first_byte merged/files/music/b
test "$(passing)" = 13
