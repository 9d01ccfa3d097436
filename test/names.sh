#!/bin/sh
# Has the built program, $PROGRAM, save a puzzle and a book in folders whose names aren't all UTF-8,
# and compares the paths that it prints with the files that are there. It starts in an empty folder.
set -e
export LC_ALL=C

# These are "noël" in Latin-1 and in UTF-8, a character that's cut off, a stray byte in each of two
# folders, and the character that stands for a stray byte inside the program.
for name in 'no\353l' 'no\303\253l' 'no\303' '\377/\200' 'no\364\217\273\253l'; do
  folder=$(printf "$name")
  "$PROGRAM" -s 1 -o "$folder" > listed
  "$PROGRAM" --book 2 -s 1 -o "$folder" >> listed

  printf '%s\n' "$folder/twins-1.svg" "$folder/twins-1-key.svg" "$folder"/twins-1-book2/* |
    cmp - listed
  while read -r path; do test -s "$path"; done < listed
done
