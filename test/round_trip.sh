#!/bin/sh
# Takes a real folder through the built server, tar and the rejoining script, with a crash and a
# failed drive on the way, and compares what comes out.
set -e

export ADMIN_NAME=admin ADMIN_PASSWORD='admin password'
start() {
  "$PROGRAM" >> server.log 2>&1 &
  server=$!
  curl -fs --retry 30 --retry-all-errors --retry-delay 1 -o /dev/null "$URL/healthz"
}
trap 'kill "$server"' EXIT
start

enter() { curl -fsS "$URL/$1" -d "name=$2&password=$2+password" | jq -r .token; }
call() {
  token=$1 route=$2
  shift 2
  curl -fsS -H "Authorization: Bearer $token" "$URL$route" "$@"
}
admin=$(enter login admin)
ann=$(enter join ann)

long=$(printf '%0250d' 0)
mkdir -p home/work "home/$long/$long/$long/$long" home/films
echo 'tax return' > home/work/tax.txt
: > 'home/work/.empty'
echo 'odd name' > 'home/work/50% #1?+;.txt'
head -c 70000 /dev/urandom > "home/$long/$long/$long/$long/deep"
head -c 1500000 /dev/urandom > "home/films/Zoë's \"\$(exit 1)\" *.mov"

backup=$(call "$ann" /backups --json '{"name":"home"}' | jq -r .id)
find home -type f | while IFS= read -r file; do
  path=$(jq -rn --arg path "${file#home/}" '$path | split("/") | map(@uri) | join("/")')
  call "$ann" "/backups/$backup/files/$path" -T - -o /dev/null < "$file"
done

add_drive() {
  call "$admin" /drives -o /dev/null \
    --json "{\"serial\":\"$1\",\"capacity\":$2,\"block_size\":4096,\"max_file_size\":$3}"
}
add_drive A 1000000 400000
add_drive B 1000000 400000
id=$(call "$ann" /restores --json "{\"backup\":\"$backup\",\"first\":[\"work\"]}" | jq -r .id)

copy_and_verify() {
  call "$admin" "/restores/$id/drives/$1/archive" | tar -x
  sha256sum --quiet --strict -c "$2.sha256"
  call "$admin" "/restores/$id/drives/$1/verification" --json '{"result":"passed"}' -o /dev/null
}
copy_and_verify 1 A
test -f A/files/work/tax.txt

kill -9 "$server"
wait "$server" || true
start

add_drive C 400000 150000
add_drive D 400000 150000
call "$admin" "/restores/$id/drives/2/verification" --json '{"result":"failed"}' -o /dev/null
copy_and_verify 3 C
copy_and_verify 4 D
test "$(call "$ann" "/restores/$id" | jq -r .status)" = ready

mkdir restored
cp -R A/. C/. restored
if sh restored/parts/*/REJOIN.txt 2> refusal; then
  echo 'a file was rejoined with a drive missing' >&2
  exit 1
fi
grep -q 'A part is missing' refusal

cp -R D/. restored
sh restored/parts/*/REJOIN.txt
diff -r home restored/files
