#!/bin/sh
# Two of a film's three drives have no room for their own list, and Ann can still check each one.
. "$(dirname "$0")/helpers.sh"

new_backup
letters 20000000 f | upload film
for number in 1 2 3; do add_drive "D$number" 8000000 8000000 4096; done
request_restore
for number in 1 2 3; do
  fill "$number"
  ship "$number"
  ann_finds received "$number"
done
test ! -e D1/drive-1.sha256
test ! -e D2/drive-2.sha256

list_of() { customer "$url/restores/$restore/drives/$1/checksums"; }
part=parts/0/0000000007995392.part
test "$(list_of 2)" = "$(cd D2 && sha256sum parts/0/REJOIN.txt)
fa91e4146e30f22f422e0155fe9fc874be4cbc080033e042ede04f23ffca03cd  $part"
list_of 3 | cmp - D3/drive-3.sha256
change_first_byte "D2/$part"
ann_finds failed 2
