#!/bin/sh
# Follows README.md's steps over a network that cuts downloads off, or refuses them.
. "$(dirname "$0")/helpers.sh"

python3 "$tests/relay.py" 2> relay.log &
relay=$!
trap 'kill "$server" "$relay"' EXIT
relay_url=http://127.0.0.1:$((PORT + 1))
curl -fs --retry 30 --retry-all-errors --retry-delay 1 "$relay_url/refuse/200/"

# Runs a step with a fault, such as cut/1024 or refuse/503.
with_fault() (
  url=$relay_url/$1
  "$2"
)

two_files
with_fault cut/1024 fill
test "$(status)" = copying

# No fault gets a drive passed, even if an earlier download has left all of its files there.
archive > whole.tar
size=$(wc -c < whole.tar)
for fault in $(seq -f cut/%g 0 256 $((size - 1))) cut/$((size - 1)) refuse/302 refuse/503; do
  tar -xf whole.tar
  with_fault "$fault" fill
  test "$(status)" = copying
done

# Nor is one that didn't keep all that was written to it.
for name in files/a files/b drive-1.sha256; do
  for spoil in rm 'truncate -s 1'; do
    (
      tar() { command tar "$@" && $spoil "D1/$name"; }
      fill
    )
    test "$(status)" = copying
  done
done

with_fault "cut/$size" fill
test "$(status)" = verified

# Without the whole list Ann sends no receipt, even if she has fetched it before. Its first line ends
# at byte 74.
ship
for fault in cut/0 cut/73 cut/74 cut/147 refuse/204 refuse/302 refuse/503; do
  ann_finds received
  with_fault "$fault" check 2>&1 | grep -F 'no receipt was sent'
  test "$(status)" = shipped
done
(url=http://127.0.0.1:$((PORT + 2)) && check) 2>&1 | grep -F 'no receipt was sent'

with_fault cut/148 check
test "$(status)" = delivered
