#!/bin/sh
# Runs README.md's example as it's written, from the backup to the wiped drive.
set -e

ADMIN_NAME=admin ADMIN_PASSWORD='admin password' "$PROGRAM" > server.log 2>&1 &
server=$!
trap 'kill "$server"' EXIT
curl -fs --retry 30 --retry-all-errors --retry-delay 1 -o /dev/null "$URL/healthz"

# Any request that's refused stops the script.
curl() { command curl --fail --show-error "$@"; }
url=$URL
eval "$(sed -n '/^ann=/,/^```/p' "$(dirname "$0")/../README.md" | sed '$d')" > replies

grep -qF '"tracking":"T1","address":"Ann\n1 Elm St"' replies
grep -qxF 'files/work/tax.txt: OK' replies
grep -qF '"status":"delivered"' replies
grep -qF '"out_with":"ann"' replies
test "$(technician "$url/drives" | jq -c '.items | map([.serial, .restore, .out_with])')" \
  = '[["D1",null,null]]'
