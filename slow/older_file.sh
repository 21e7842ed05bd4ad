#!/bin/sh
# Damages a 24 GiB file from before spans were kept, which takes over 10 s to check, and downloads a
# drive that has its last part and a good file.
#
# Usage: slow/older_file.sh OLDER PROGRAM, where OLDER is a build of commit 7d8d8fd. It takes a minute
# or two, and 26 GB of temporary disk space.
set -e

work=$(mktemp -d)
export DATA="$work/data" PORT="${PORT:-8123}" ADMIN_NAME=admin ADMIN_PASSWORD='admin password'
url=http://127.0.0.1:$PORT
start() {
  "$1" >> "$work/server.log" 2>&1 &
  server=$!
  curl -fs --retry 30 --retry-all-errors --retry-delay 1 -o /dev/null "$url/healthz"
}
trap 'kill "$server"; wait; rm -rf "$work"' EXIT
start "$1"

token=$(curl -fsS "$url/login" -d 'name=admin&password=admin+password' | jq -r .token)
call() { curl -fsS -H "Authorization: Bearer $token" "$@"; }
backup=$(call "$url/backups" --json '{"name":"home"}' | jq -r .id)
head -c 24G /dev/zero | call -T - "$url/backups/$backup/files/film" -o /dev/null
echo 'tax return' | call -T - "$url/backups/$backup/files/tax" -o /dev/null
call "$url/drives" --json '{"serial":"D1","capacity":25700000000,"block_size":4096}' -o /dev/null
call "$url/drives" --json '{"serial":"D2","capacity":800000000,"block_size":4096}' -o /dev/null
restore=$(call "$url/restores" --json "{\"backup\":\"$backup\"}" | jq -r .id)
kill "$server"
wait "$server"

printf X | dd of="$(find "$DATA/contents" -size +1G)" conv=notrunc status=none
start "$2"
cd "$work"
call "$url/restores/$restore/drives/2/archive" -o D2.tar
tar -xf D2.tar
sha256sum -c D2.sha256
test -f D2/files/tax
test "$(cat D2.damaged)" = D2/parts/0/0000025699995648.part
test "$(call "$url/restores/$restore" | jq .drives[1].damaged)" = 1
