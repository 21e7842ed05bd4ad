# What the scripts share. It starts the server, and signs in Ann and the admin.
. "$(dirname "$0")/server.sh"

enter() { curl -fsS "$url/$1" -d "name=$2&password=$2+password" | jq -r .token; }
admin=$(enter login admin)
ann=$(enter join ann)
customer() { curl -fsS -H "Authorization: Bearer $ann" "$@"; }
technician() { curl -fsS -H "Authorization: Bearer $admin" "$@"; }

new_backup() { backup=$(customer "$url/backups" --json '{"name":"home"}' | jq -r .id); }
file_url() {
  echo "$url/backups/$backup/files/$(jq -rn --arg path "$1" '$path | split("/") | map(@uri) | join("/")')"
}
upload() { customer -T - "$(file_url "$1")" -o /dev/null; }
letters() { head -c "$1" /dev/zero | tr '\0' "$2"; }
change_first_byte() { printf X | dd of="$1" conv=notrunc status=none; }

# Takes a serial, a capacity, and optionally a file limit and a block size.
add_drive() {
  technician "$url/drives" -o /dev/null --json \
    "{\"serial\":\"$1\",\"capacity\":$2,\"max_file_size\":${3:-100000000},\"block_size\":${4:-512}}"
}
request_restore() {
  restore=$(customer "$url/restores" --json "{\"backup\":\"$backup\",\"first\":[$1]}" | jq -r .id)
}

# Starts again, with an empty backup and no drives.
begin() {
  if [ -n "$restore" ]; then
    for number in $(customer "$url/restores/$restore" | jq '.drives[] | select(.status == "shipped").number'); do
      customer "$url/restores/$restore/drives/$number/receipt" --json '{"result":"failed"}' -o /dev/null
    done
    technician -X DELETE "$url/restores/$restore"
    for serial in $(technician "$url/drives" | jq -r '.items[].serial'); do
      technician -X DELETE "$url/drives/$serial"
    done
  fi
  rm -rf D1 D2 D3
  new_backup
}

# Starts again, with a restore onto D1 of a and b.
two_files() {
  begin
  printf abc | upload a
  printf def | upload b
  add_drive D1 100000
  request_restore
}

# These take a drive's number, which is 1 if it's left out.
status() { customer "$url/restores/$restore" | jq -r ".drives[${1:-1} - 1].status"; }
archive() { technician "$url/restores/$restore/drives/${1:-1}/archive"; }
ship() {
  customer -X PUT "$url/restores/$restore/address" --json '{"address":"Elm St"}' -o /dev/null
  technician "$url/restores/$restore/shipments" -o /dev/null \
    --json "{\"drives\":[${1:-1}],\"tracking\":\"T1\",\"address\":\"Elm St\"}"
}

# Takes a drive's number, and "passed" or "failed".
report() {
  technician "$url/restores/$restore/drives/$1/verification" --json "{\"result\":\"$2\"}" -o /dev/null
}

# Runs the commands under the heading $1, for drive $2. As in a reader's own shell, a command that
# fails or a request that's refused doesn't stop them.
follow() (
  commands=$(commands_under "$1")
  test -n "$commands"
  set +e
  n=${2:-1}
  eval "$(commands_under 'Both sign in' | grep '^[a-z]*() ')"
  eval "$(printf '%s\n' "$commands" | sed "s/D1/D$n/g; s/drive-1/drive-$n/g; s|drives/1/|drives/$n/|g")"
  true
)
fill() { follow 'The technician fills the drive' "$1"; }
check() { follow 'The customer checks the drive' "$1"; }

# Expects Ann's check to end with this receipt. It isn't sent, so that she can check again.
ann_finds() (
  : > receipt
  curl() { case "$*" in */receipt*) echo "$*" >> receipt ;; *) command curl "$@" ;; esac; }
  check "$2"
  test "$(sed 's/.*"result":"\(.*\)".*/\1/' receipt)" = "$1"
)

# Expects Ann's check to pass D1 as it is, and to fail it while any one of these files is changed or
# lost. $1 is ann_finds, or a function that calls it in several ways.
guards() (
  finds=$1
  shift
  "$finds" received
  for name in "$@"; do
    cp "D1/$name" kept
    change_first_byte "D1/$name"
    "$finds" failed
    rm "D1/$name"
    "$finds" failed
    mv kept "D1/$name"
  done
  "$finds" received
)
