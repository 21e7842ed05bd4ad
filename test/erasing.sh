#!/bin/sh
# Deletes a backup that has some stored copies that can't be removed.
. "$(dirname "$0")/helpers.sh"

echo diary > diary

# Ids sort in the order that they're made, so the copies are listed in the order of their paths.
upload_all() { customer -T diary "$url/backups/$backup/files/[$1]" > /dev/null; }

# Replaces the copies on these lines of the listing by folders that aren't empty.
jam() {
  ls "$contents" | sed -n "$1" > jammed
  for id in $(cat jammed); do echo "$contents/$id"; done > paths
  xargs rm < paths
  sed 's|$|/inside|' paths | xargs mkdir -p
}

# Waits until just the copies that these files list are left.
wait_until_left() {
  sort "$@" > expected
  for _ in $(seq 90); do
    if ls "$contents" | cmp -s - expected; then return; fi
    sleep 1
  done
  return 1
}

new_backup
kept=$backup
upload_all 0-2
ls "$contents" > others

new_backup
upload_all 0000-2499
jam '4p; 1504p'
test "$(customer -X DELETE "$url/backups/$backup" -w '%{http_code}')" = 204
wait_until_left others jammed
for id in $(cat jammed); do grep -qF "$id" server.log; done

kill "$server"
wait "$server"
start
kill -STOP "$server"  # so that it can't find a copy missing in between
for path in $(cat paths); do
  rm -r "$path"
  cp diary "$path"
done
kill -CONT "$server"
wait_until_left others
test "$(customer "$url/backups/$kept/files/[0-2]" | grep -cx diary)" = 3

# The server takes 1,000 at a time, and has to get past a whole batch of them.
new_backup
upload_all 0000-1009
jam 4,1008p
customer -X DELETE "$url/backups/$backup"
wait_until_left others jammed
