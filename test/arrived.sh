#!/bin/sh
# Checks drives as a customer does: by README.md's own steps, and in a folder that has them all.
set -e

ADMIN_NAME=admin ADMIN_PASSWORD='admin password' "$PROGRAM" > server.log 2>&1 &
server=$!
trap 'kill "$server"' EXIT
curl -fs --retry 30 --retry-all-errors --retry-delay 1 -o /dev/null "$URL/healthz"

url=$URL
enter() { curl -fsS "$url/$1" -d "name=$2&password=$2+password" | jq -r .token; }
admin=$(enter login admin)
ann=$(enter join ann)
customer() { curl -fsS -H "Authorization: Bearer $ann" "$@"; }
technician() { curl -fsS -H "Authorization: Bearer $admin" "$@"; }

# Starts again, with an empty backup and no drives.
begin() {
  if [ -n "$restore" ]; then technician -X DELETE "$url/restores/$restore"; fi
  rm -rf D1 D2 D3
  backup=$(customer "$url/backups" --json '{"name":"home"}' | jq -r .id)
}
upload() { customer -T - "$url/backups/$backup/files/$1" -o /dev/null; }
letters() { head -c "$1" /dev/zero | tr '\0' "$2"; }
add_drive() {
  technician "$url/drives" -o /dev/null \
    --json "{\"serial\":\"$1\",\"capacity\":$2,\"block_size\":512,\"max_file_size\":${3:-100000}}"
}
request_restore() {
  restore=$(customer "$url/restores" --json "{\"backup\":\"$backup\",\"first\":[$1]}" | jq -r .id)
}

readme=$(dirname "$0")/../README.md
fill() { eval "$(sed -n '/^# With the drive mounted/,/> drive-1.sha256$/p' "$readme")"; }
ann_finds() {
  eval "$(sed -n '/^# When it has come/,/result=failed/p' "$readme")"
  test "$result" = "$1"
}

# The drive passes as it is, but not with this file changed or lost.
guards() {
  ann_finds received
  cp "D1/$1" kept
  printf X | dd of="D1/$1" conv=notrunc status=none
  ann_finds failed
  rm "D1/$1"
  ann_finds failed
  mv kept "D1/$1"
}

# In one folder, each list still answers for its own drive.
begin
letters 6000 t | upload work/tax
letters 6000 b | upload music/b
letters 6000 a | upload photos/a
for number in 1 2 3; do add_drive "D$number" 8000; done
request_restore '"work"'
for number in 1 2 3; do
  technician "$url/restores/$restore/drives/$number/archive" | tar -xv > "members$number"
  sha256sum --strict -c "D$number.sha256"
  cp -R "D$number/." merged
done
test "$(tr '\n' ' ' < members1)" = 'D1/files/work/tax D1/drive-1.sha256 D1.sha256 '
passing() (
  cd merged
  for number in 1 2 3; do
    if sha256sum --status -c "drive-$number.sha256"; then printf %s "$number"; fi
  done
)
test "$(passing)" = 123
printf X | dd of=merged/files/music/b conv=notrunc status=none
test "$(passing)" = 13

# A split file passes both before and after it's rejoined.
begin
letters 10000 v | upload vm/disk
add_drive D1 100000 4096
request_restore
fill
guards parts/0/REJOIN.txt
guards parts/0/0000000000008192.part
sh D1/parts/0/REJOIN.txt
ann_finds received

# The customer's own files don't clash with the list, whatever they're called.
begin
printf abc | upload drive-1.sha256
: | upload my%20caf%C3%A9/empty
add_drive D1 100000
request_restore
fill
test "$(cat D1/files/drive-1.sha256)" = abc
test "$(cut -c 67- D1/drive-1.sha256 | tr '\n' ,)" = 'files/drive-1.sha256,files/my café/empty,'
guards files/drive-1.sha256
guards 'files/my café/empty'

# A line that can't be read, or a list that's lost, mustn't pass for a sound drive.
sed -i '1s/^./!/' D1/drive-1.sha256
ann_finds failed
rm D1/drive-1.sha256
ann_finds failed

# On a full drive, an empty list fits while its only file is damaged.
begin
printf 'the only file' | upload 'a%20%20D1/b'
add_drive D1 512
request_restore
stored=$(grep -lF 'the only file' "${DATA:-data}"/contents/*)
printf 'The only file' > "$stored"
fill
test -f D1/drive-1.sha256
test ! -s D1/drive-1.sha256
ann_finds received

# Once that's mended there's no room for a list, so Ann uses the one that she's sent.
printf 'the only file' > "$stored"
fill
test ! -e D1/drive-1.sha256
guards 'files/a  D1/b'
