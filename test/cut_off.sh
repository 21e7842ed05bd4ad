#!/bin/sh
# Follows README.md's steps over a network that cuts downloads off, or refuses them.
. "$(dirname "$0")/helpers.sh"

python3 "$tests/relay.py" 2> relay.log &
relay=$!
trap 'kill "$server" "$relay"' EXIT
relay_url=http://127.0.0.1:$((PORT + 1))
curl -fs --retry 30 --retry-all-errors --retry-delay 1 "$relay_url/refuse/200/"

# Runs a step with a fault, such as cut/1024 or refuse/503.
with_fault() (
  url=$relay_url/$1
  "$2"
)

begin
printf abc | upload a
printf def | upload b
add_drive D1 100000
request_restore

with_fault cut/1024 fill
test "$(status)" = copying
