#!/bin/sh
# Backs up the server by OPERATING.md's steps, while a customer is uploading her files again.
# Her bytes are on another disk, behind a link, and the copy has to stand on its own.
mkdir data other-disk
ln -s "$PWD/other-disk" data/contents
export DATA=data MORE_DATA="$PWD/other-disk"
. "$(dirname "$0")/helpers.sh"

new_backup
echo diary > diary
files="$url/backups/$backup/files/[0000-2999]"
upload_all() { customer --parallel --fail-early -T diary "$files" > /dev/null 2>&1; }
upload_all

(while [ ! -e copied ] && upload_all; do :; done) &
uploads=$!
trap 'touch copied; kill "$server"' EXIT

# A real copy takes a while, so this one reads the store's own files a second after the rest.
cp() { command cp "$@"; sleep 1; command cp data/state.* data-copy; }
follow 'Copying the server'
touch copied
wait "$uploads"
wait "$server"

rm -r data other-disk
unset MORE_DATA
DATA=data-copy
start
test "$(customer "$files" | grep -cx diary)" = 3000
