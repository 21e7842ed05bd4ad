#!/bin/sh
# Ann's check says "received" just when her files and parts are as they were sent, however full the
# drive is, and whatever became of its own list.
. "$(dirname "$0")/helpers.sh"

# Each takes the name of the drive's own list.
keep() { :; }
lose() { rm -f "$1"; }
empty() { : > "$1"; }
shorten() { sed -i '$d' "$1" 2> /dev/null || true; }
garble() { echo nonsense > "$1"; }
agree() { (cd D1 && find . -type f ! -name '*.sha256' -exec sha256sum {} + > "../$1"); }

with_any_list() {
  for fate in keep lose empty shorten garble agree; do
    rm -f D1/drive-1.sha256
    [ ! -f sent/drive-1.sha256 ] || cp sent/drive-1.sha256 D1
    "$fate" D1/drive-1.sha256
    ann_finds "$1"
  done
}

# The first drive splits vm. The second is full to its last block, and has no room for a list.
for drive in '100000 4096' '12288 8192'; do
  begin
  letters 2048 a | upload a
  : | upload empty
  letters 8192 v | upload vm
  letters 2048 z | upload z
  add_drive D1 $drive
  request_restore
  fill
  ship
  rm -rf sent
  cp -R D1 sent
  test -d D1/parts || test ! -e D1/drive-1.sha256
  guards with_any_list $(cd sent && find . -type f ! -name '*.sha256')
done
