#!/bin/sh
# Runs README.md's example as it's written, from the backup to the wiped drive.
. "$(dirname "$0")/server.sh"

# Any request that's refused stops the script.
curl() { command curl --fail --show-error "$@"; }
eval "$(commands_under 'A restore, from start to finish' | sed '/^url=/d')" > replies

grep -qF '"tracking":"T1","address":"Ann\n1 Elm St"' replies
grep -qxF 'files/work/tax.txt: OK' replies
grep -qF '"status":"delivered"' replies
grep -qF '"out_with":"ann"' replies
test "$(technician "$url/drives" | jq -c '.items | map([.serial, .restore, .out_with])')" \
  = '[["D1",null,null]]'
