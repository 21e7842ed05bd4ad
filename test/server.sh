# Starts the built server for a script, and stops it when the script ends. A script that follows
# the documents' steps finds them by `commands_under`.
set -e

tests=$(dirname "$0")
url=$URL
contents=${DATA:-data}/contents

# Prints the shell commands in the section of README.md or OPERATING.md whose heading has $1.
commands_under() {
  awk -v wanted="$1" '
    /^```/ { in_code = /^```sh/; next }
    in_code { if (level) print; next }
    /^#+ / { if (length($1) <= level) exit; if (index($0, wanted)) level = length($1) }
  ' "$tests/../README.md" "$tests/../OPERATING.md"
}

start() {
  ADMIN_NAME=admin ADMIN_PASSWORD='admin password' "$PROGRAM" >> server.log 2>&1 &
  server=$!
  curl -fs --retry 30 --retry-all-errors --retry-delay 1 -o /dev/null "$url/healthz"
}
trap 'kill "$server"' EXIT
start
