#!/bin/sh
# Brings back the split files of two restores, in the folders that their REJOIN.txt asks for.
. "$(dirname "$0")/helpers.sh"

# Restores a backup of one split file onto the drive $1, and copies that into the folder for the
# restore that its instructions name.
bring_back() {
  new_backup
  letters 10000 "$3" | upload "$2"
  add_drive "$1" 100000 4096
  request_restore
  archive | tar -x
  test "$(wc -c < "$1/parts/0/REJOIN.txt")" -le 2048
  folder=restore-$(sed -n 's/^#.*restore \([0-9a-f]\{32\}\).*/\1/p' "$1/parts/0/REJOIN.txt")
  cp -R "$1/." "$folder"
}
rejoins() {
  sh "$1/parts/0/REJOIN.txt"
  letters 10000 "$3" | cmp - "$1/files/$2"
}

bring_back D1 laptop.img l
first=$restore
first_folder=$folder
bring_back D2 desktop.img d
rejoins "$first_folder" laptop.img l
rejoins "$folder" desktop.img d
test "$first_folder $folder" = "restore-$first restore-$restore"
grep -F "copy just that restore's drives into a new folder" D1/parts/0/REJOIN.txt
grep -F "Keep any other restore's drives out" D1/parts/0/REJOIN.txt

# If she mixes them all the same, the first restore's list shows it.
customer "$url/restores/$first/drives/1/checksums" -o first.sha256
(cd D1 && sha256sum --strict -c ../first.sha256)
cp -R D2/. D1
if (cd D1 && sha256sum --strict -c ../first.sha256); then exit 1; fi

# The instructions still fit with the longest path.
name=$(letters 204 n)
longest=$name/$name/$name/$name/$name
test "${#longest}" = 1024
bring_back D3 "$longest" x
rejoins "$folder" "$longest" x
