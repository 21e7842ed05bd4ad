#!/bin/sh
# Runs the rejoining script on every way to cut a file, copied over every way that a failed drive
# could have had it.
set -e

sha256=$(printf abcde | sha256sum | cut -d ' ' -f 1)
sed "s/<sha256>/$sha256/; s/<path>/film/" "$(dirname "$0")/../src/rejoin.txt" > REJOIN.txt

# Each is like ab,c,de.
cuts=a
for letter in b c d e; do
  cuts=$(for cut in $cuts; do echo "$cut$letter $cut,$letter"; done)
done

copy_parts() {
  offset=0
  for part in $(echo "$1" | tr , ' '); do
    printf %s "$part" > "parts/0/$(printf %016d "$offset").part"
    offset=$((offset + ${#part}))
  done
}

for damaged in $(echo "$cuts" | tr a-e A-E); do
  for good in $cuts; do
    rm -rf parts files
    mkdir -p parts/0
    cp REJOIN.txt parts/0
    copy_parts "$damaged"
    if sh parts/0/REJOIN.txt 2> /dev/null || test -e files/film; then
      echo "$damaged was rejoined" >&2
      exit 1
    fi

    copy_parts "$good"
    if ! sh parts/0/REJOIN.txt || test "$(cat files/film)" != abcde; then
      echo "$good wasn't rejoined over $damaged" >&2
      exit 1
    fi
  done
done
