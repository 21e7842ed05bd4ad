#!/bin/sh
# Checks drives as a customer does: by README.md's own steps, and in a folder that has them all.
. "$(dirname "$0")/helpers.sh"

# The drive passes as it is, but not with this file changed or lost.
guards() {
  ann_finds received
  cp "D1/$1" kept
  printf X | dd of="D1/$1" conv=notrunc status=none
  ann_finds failed
  rm "D1/$1"
  ann_finds failed
  mv kept "D1/$1"
}

# In one folder, each list still answers for its own drive.
begin
letters 6000 t | upload work/tax
letters 6000 b | upload music/b
letters 6000 a | upload photos/a
for number in 1 2 3; do add_drive "D$number" 8000; done
request_restore '"work"'
for number in 1 2 3; do
  technician "$url/restores/$restore/drives/$number/archive" | tar -xv > "members$number"
  sha256sum --strict -c "D$number.sha256"
  cp -R "D$number/." merged
done
test "$(tr '\n' ' ' < members1)" = 'D1/files/work/tax D1/drive-1.sha256 D1.sha256 '
passing() (
  cd merged
  for number in 1 2 3; do
    if sha256sum --status -c "drive-$number.sha256"; then printf %s "$number"; fi
  done
)
test "$(passing)" = 123
printf X | dd of=merged/files/music/b conv=notrunc status=none
test "$(passing)" = 13

# A split file passes both before and after it's rejoined.
begin
letters 10000 v | upload vm/disk
add_drive D1 100000 4096
request_restore
fill
guards parts/0/REJOIN.txt
guards parts/0/0000000000008192.part
sh D1/parts/0/REJOIN.txt
ann_finds received

# The customer's own files don't clash with the list, whatever they're called.
begin
printf abc | upload drive-1.sha256
: | upload 'my café/empty'
add_drive D1 100000
request_restore
fill
test "$(cat D1/files/drive-1.sha256)" = abc
test "$(cut -c 67- D1/drive-1.sha256 | tr '\n' ,)" = 'files/drive-1.sha256,files/my café/empty,'
guards files/drive-1.sha256
guards 'files/my café/empty'

# On a full drive, an empty list fits while its only file is damaged.
begin
printf 'the only file' | upload 'a  D1/b'
add_drive D1 512
request_restore
stored=$(grep -lF 'the only file' "${DATA:-data}"/contents/*)
printf 'The only file' > "$stored"
technician "$url/restores/$restore/drives/1/archive" | tar -x  # A pass would make the mark final.
test -f D1/drive-1.sha256
test ! -s D1/drive-1.sha256
ann_finds received

# Once that's mended there's no room for a list, which Ann's check doesn't need.
printf 'the only file' > "$stored"
fill
test ! -e D1/drive-1.sha256
guards 'files/a  D1/b'

# The drive arrives without b, and with its own list emptied or cut after the first line.
two_files
fill
ship
rm D1/files/b
for lines in 1 0; do
  head -n "$lines" D1/drive-1.sha256 > short
  mv short D1/drive-1.sha256
  ann_finds failed
done
check
test "$(status)" = failed

# If both files are damaged, the list is empty, and there's nothing to miss.
two_files
for text in abc def; do printf xyz > "$(grep -lx "$text" "${DATA:-data}"/contents/* | tail -n 1)"; done
fill
ship
check
test ! -s fetched.sha256
test "$(status)" = delivered

# A drive that was shipped with no list gets no receipt, and Ann is told why.
two_files
technician "$url/restores/$restore/drives/1/verification" --json '{"result":"passed"}'
ship
check 2>&1 | grep -F no_list
test "$(status)" = shipped

# Two of the film's three drives have no room for a list.
begin
letters 20000000 f | upload film
for number in 1 2 3; do add_drive "D$number" 8000000 8000000 4096; done
request_restore
for number in 1 2 3; do
  fill "$number"
  ship "$number"
  ann_finds received "$number"
done
test ! -e D1/drive-1.sha256
test ! -e D2/drive-2.sha256
list_of() { customer "$url/restores/$restore/drives/$1/checksums"; }
part=parts/0/0000000007995392.part
test "$(list_of 2)" = "$(cd D2 && sha256sum parts/0/REJOIN.txt)
fa91e4146e30f22f422e0155fe9fc874be4cbc080033e042ede04f23ffca03cd  $part"
list_of 3 | cmp - D3/drive-3.sha256
printf X | dd of="D2/$part" conv=notrunc status=none
ann_finds failed 2
