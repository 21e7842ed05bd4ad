#!/bin/sh
# Ann's check fails a drive that has been spoiled, whatever its files are.
. "$(dirname "$0")/helpers.sh"

# A split file passes both before and after it's rejoined.
begin
letters 10000 v | upload vm/disk
add_drive D1 100000 4096
request_restore
fill
guards ann_finds parts/0/REJOIN.txt parts/0/0000000000008192.part
sh D1/parts/0/REJOIN.txt
ann_finds received

# The customer's own files don't clash with the list, whatever they're called.
begin
printf abc | upload drive-1.sha256
: | upload 'my café/empty'
add_drive D1 100000
request_restore
fill
test "$(cat D1/files/drive-1.sha256)" = abc
test "$(cut -c 67- D1/drive-1.sha256 | tr '\n' ,)" = 'files/drive-1.sha256,files/my café/empty,'
guards ann_finds files/drive-1.sha256 'files/my café/empty'

# The drive arrives without b, and with its own list emptied or cut after the first line.
two_files
fill
ship
rm D1/files/b
for lines in 1 0; do
  head -n "$lines" D1/drive-1.sha256 > short
  mv short D1/drive-1.sha256
  ann_finds failed
done
check
test "$(status)" = failed
