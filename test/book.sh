#!/bin/sh
# Has the built program, $PROGRAM, save the largest book. Solves each page from its SVG alone, and
# compares the answer with the solutions', the contents' and that of the key for the page's options.
# It starts in an empty folder.
set -e
. "$(dirname "$0")/solve.sh"

options='--book 99 --seed 999999999 --figures 120 --differences 5-1'
book=out/twins-999999999-book99-n120-d5-1

"$PROGRAM" $options > contents
"$PROGRAM" $options --out out > listed
ls -A "$book" | sed "s|^|$book/|" | cmp - listed
test "$(wc -l < listed)" -eq 132
test "$(wc -l < contents)" -eq 99

for number in $(seq 99); do
  page=$(printf '%s/puzzle-%02d.svg' "$book" "$number")
  sheet=$(printf '%s/solutions-%02d.svg' "$book" $(((number + 2) / 3)))
  twins=$(solve "$page")
  grep -q ">Puzzle $number<" "$page"
  recipe=$(grep -o '>-s [^<]*' "$page" | cut -c 2-)
  grep -qx "Puzzle $number: $recipe, twins $twins" contents
  grep -A 1 ">Puzzle $number: " "$sheet" | grep -q ">$recipe<"
  "$PROGRAM" $recipe --key | grep ">The twins are $twins\.<" > /dev/null
  test "$(grep -o ">Puzzle $number: [^<]*" "$sheet")" = ">Puzzle $number: the twins are $twins."
done

# No puzzle is answered twice.
test "$(cat "$book"/solutions-*.svg | grep -c '>Puzzle ')" -eq 99
