#!/bin/sh
# Runs the built program, $PROGRAM, at the ends of its ranges. It starts in an empty folder.
set -e

for figures in 12 120; do
  for differences in 1 5; do
    for mode in '' --black-and-white; do
      "$PROGRAM" --seed 18446744073709551615 -n $figures -d $differences $mode > page.svg
      grep -A 1 "class='figure'" page.svg | grep '^<g stroke-width' > drawings
      test "$(wc -l < drawings)" -eq $figures
      test "$(sort -u drawings | wc -l)" -eq $((figures - 1))
    done
  done
done
