#!/bin/sh
# Runs README.md's own steps for filling a drive, on awkward names whose copies are damaged.
. "$(dirname "$0")/helpers.sh"

# Each file is its own name, padded to 100 bytes.
backup=$(customer "$url/backups" --json '{"name":"home"}' | jq -r .id)
for name in 'a b' a '*' -n " it's \"Zoë\" "; do
  path=$(jq -rn --arg name "$name" '$name | @uri')
  printf '%-100s' "<$name>" | customer -T - "$url/backups/$backup/files/$path" -o /dev/null
done
technician "$url/drives" --json '{"serial":"D1","capacity":9000,"block_size":512}' -o /dev/null
restore=$(customer "$url/restores" --json "{\"backup\":\"$backup\"}" | jq -r .id)

contents=${DATA:-data}/contents
cp -R "$contents" good
damage() {
  for name in "$@"; do
    printf X | dd of="$(grep -lF "<$name>" "$contents"/*)" conv=notrunc status=none
  done
}

leaves() {
  fill | grep -F '"status":"verified"'
  test "$(LC_ALL=C ls -A D1/files | tr '\n' /)" = "$1"
}

damage 'a b' '*' " it's \"Zoë\" "
leaves -n/a/
test "$(wc -l < D1.sha256)" = 3  # The last is for the drive's own list.

damage a -n
leaves ''

# The earlier list of damaged names mustn't delete files that have been mended.
cp good/* "$contents"
leaves " it's \"Zoë\" /*/-n/a/a b/"
test ! -e D1.damaged
