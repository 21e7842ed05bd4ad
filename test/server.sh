# Starts the built server for a script, and stops it when the script ends.
set -e

tests=$(dirname "$0")
readme=$tests/../README.md
url=$URL
contents=${DATA:-data}/contents

start() {
  ADMIN_NAME=admin ADMIN_PASSWORD='admin password' "$PROGRAM" >> server.log 2>&1 &
  server=$!
  curl -fs --retry 30 --retry-all-errors --retry-delay 1 -o /dev/null "$url/healthz"
}
trap 'kill "$server"' EXIT
start
