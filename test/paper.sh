#!/bin/sh
# Has the built program, $PROGRAM, save the largest A5 page and book beside their A4 ones, and
# compares the two papers' files. It starts in an empty folder.
set -e

# Expects each A5 file to be the A4 one, with just its outer size changed.
save_on_both() {
  "$PROGRAM" "$@" --out out > a4
  "$PROGRAM" "$@" --out out --paper a5 > a5
  sed 's/-a5//' a5 | cmp - a4
  paste a4 a5 | while read -r large small; do
    grep -q "^<svg .* width='210mm' height='297mm' " "$large"
    sed "1s/width='210mm' height='297mm'/width='148mm' height='210mm'/" "$large" | cmp - "$small"
  done
}

save_on_both --seed 18446744073709551615 --figures 66 --differences 5 --black-and-white
test "$(wc -l < a5)" -eq 2

save_on_both --book 99 --seed 999999999 --figures 66 --differences 5-1
test "$(wc -l < a5)" -eq 132
