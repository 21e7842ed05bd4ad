# These are parts of a split file, from restore <restore>.
# To rejoin it, copy just that restore's drives into a new folder, on a disk
# that allows large files. Keep any other restore's drives out of that folder.
# Then run this file there, with:  sh REJOIN.txt
#
# Or join the .part files yourself, in the order of their names. On Windows:
#   copy /b FIRST.part + SECOND.part NAME
# Leave out any that came from a drive that was replaced.
set -e
sha256=<sha256>
IFS= read -r file <<'END'
files/<path>
END
cd "$(dirname "$0")"
offset=0
for part in *.part; do
  [ "$part" = "$(printf %016d $offset).part" ] || continue
  cat "$part"
  offset=$((offset + $(wc -c < "$part")))
done > joined
sum=$(sha256sum joined 2> /dev/null || shasum -a 256 joined)
if [ "${sum%% *}" != "$sha256" ]; then
  rm joined
  echo "A part is missing or damaged. Have you copied every drive?" >&2
  exit 1
fi
mkdir -p "../../${file%/*}"
mv joined "../../$file"
