#!/bin/sh
# Takes a real folder through the built server, tar and the rejoining script, with a crash and a
# failed drive on the way, and compares what comes out.
. "$(dirname "$0")/helpers.sh"

long=$(printf '%0250d' 0)
mkdir -p home/work "home/$long/$long/$long/$long" home/films
echo 'tax return' > home/work/tax.txt
: > 'home/work/.empty'
echo 'odd name' > 'home/work/50% #1?+;.txt'
head -c 70000 /dev/urandom > "home/$long/$long/$long/$long/deep"
head -c 30000000 /dev/urandom > "home/films/Zoë's \"\$(exit 1)\" *.mov"

new_backup
find home -type f | while IFS= read -r file; do upload "${file#home/}" < "$file"; done
add_drive A 20000000 8000000 4096
add_drive B 20000000 8000000 4096
request_restore '"work"'

copy_and_verify() {
  archive "$1" | tar -x
  sha256sum --quiet --strict -c "$2.sha256"
  report "$1" passed
}
copy_and_verify 1 A
copy_and_verify 2 B
test -f A/files/work/tax.txt

kill -9 "$server"
wait "$server" || true
start

add_drive C 8000000 3000000 4096
add_drive D 8000000 3000000 4096
report 2 failed
copy_and_verify 3 C
copy_and_verify 4 D
test "$(customer "$url/restores/$restore" | jq -r .status)" = ready

mkdir restored
cp -R A/. C/. restored
if sh restored/parts/*/REJOIN.txt 2> refusal; then
  echo 'a file was rejoined with a drive missing' >&2
  exit 1
fi
grep -q 'A part is missing' refusal

cp -R D/. restored
sh restored/parts/*/REJOIN.txt
diff -r home restored/files

# Ann may have copied B before it failed. Its replacements have the same bytes, cut differently.
mkdir mixed
for drive in A B C D; do cp -R "$drive/." mixed; done
sh mixed/parts/*/REJOIN.txt
diff -r home mixed/files

# Damage to the server's copy is only found once the reply has begun, so the file's is cut short.
film=$(find "$contents" -size 30000000c)
printf 'a damaged sector' | dd of="$film" bs=1 seek=29999984 conv=notrunc status=none
code=0
customer "$(cd home && file_url films/*)" > damaged 2> /dev/null || code=$?
test "$code" = 18  # curl's code for a partial transfer

# The archive names the parts instead, and the film can't be rejoined without them.
archive 4 > D.tar
tar -xf D.tar
test -s D.damaged
tr '\n' '\0' < D.damaged | xargs -0 rm --
sha256sum --quiet --strict -c D.sha256
mkdir short
cp -R A/. C/. D/. short
if sh short/parts/*/REJOIN.txt 2> refusal || test -e short/files/films; then
  echo 'a damaged file was rejoined' >&2
  exit 1
fi
