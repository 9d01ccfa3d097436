# A helper for the other scripts. It has no #! line, so that it isn't run as a test.

# Solves a page from its SVG alone. Prints a line such as "4 and 10" for every figure that's drawn
# just like an earlier one.
solve() {
  grep -A 1 "class='figure'" "$1" | grep '^<g stroke-width' |
    awk '$0 in seen { print seen[$0] " and " NR } { seen[$0] = NR }'
}
