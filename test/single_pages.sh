#!/bin/sh
# Runs the built program, $PROGRAM, at the ends of its ranges, solves each page from its SVG alone,
# and compares the answer with the key's. It starts in an empty folder.
set -e
. "$(dirname "$0")/solve.sh"

seed=18446744073709551615

for figures in 12 120; do
  for differences in 1 5; do
    for mode in '' --black-and-white; do
      options="--seed $seed --figures $figures --differences $differences $mode"
      echo "$options"
      "$PROGRAM" $options > page.svg
      "$PROGRAM" $options --out book/pages > /dev/null
      stem="book/pages/twins-$seed-n$figures"
      if [ $differences -ne 1 ]; then stem="$stem-d$differences"; fi
      if [ -n "$mode" ]; then stem="$stem-b"; fi
      cmp page.svg "$stem.svg"
      test "$(grep -c "class='figure'" page.svg)" -eq $figures
      test "The twins are $(solve page.svg)." = "$(grep -o 'The twins are [^<]*' "$stem-key.svg")"
      test "$(solve page.svg | wc -l)" -eq 1
    done
  done
done

# No puzzle replaced another.
test "$(ls book/pages | wc -l)" -eq 16
