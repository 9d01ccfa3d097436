# Notes

## Rules that must always hold
1. Exactly one pair of figures looks the same.
2. A detail that's covered on either of two figures never counts as a difference between them, and every difference that does count can be seen, even by a red-green color-blind reader. That means that a square millimeter in all changes by 0.1 or more in the Oklab color space, with ordinary sight, with protanopia and with deuteranopia. The last two are judged by the simulation of Machado, Oliveira and Fernandes (2009) at full severity, clamped to the range 0 to 1. The square millimeter holds for a page on either paper, printed at full size, but keys, solutions and a book's contents are exempt from it.
3. Every other figure has a near match at exactly the number of differences that I chose, and apart from the twins, no two figures are closer than that.
4. No part is so rare that it gives the pair away. One that shows at all shows on at least four figures, and on at least one in eight.
5. On a black-and-white page, no difference depends on color.
6. The key circles the real twins, and says truly what spoils each of the closest impostors, which are all of the twins' near matches.
7. The twins never stand side by side, or one above the other. So they never have consecutive numbers, and never stand in adjoining rows with their centers less than a column's spacing apart. That rules out the half step beside a short row, and allows true diagonal neighbors.
8. A black-and-white puzzle never has its twins at the same two numbers as the color puzzle with the same seed, figures and differences, so it's never that page with the color taken out.
9. A recipe, which is a seed and its options apart from the paper, keeps its crowd in the same order, so that printed pages keep their answers.
10. A puzzle that I print on both papers has the same crowd and the same answer on each.
11. No puzzle in a book has fewer figures or more differences than the one before it.
12. The options on a book's page and on its answer are the same, and give that page's own key.
13. Every puzzle in a saved book has exactly one answer there, under its own number, and that answer is true of that page. Even a save that fails, is interrupted or races another leaves no page without its answer.
14. Saving a puzzle never replaces a different puzzle whose name gives its options, saving a book never replaces another book or a single puzzle, and neither replaces what I saved on the other paper.
15. Repeating a save never costs me a page whose key or solutions sheet is unchanged. If it fails or is interrupted, each such page is still there and whole, old or new.

Every rule for pages and keys, here and below, holds for a book's pages and solutions too.

## Other rules

### Puzzles
- Where one figure covers a detail that the other shows, the cover is the one difference.
- A near match is never made by changing a figure's skin, and the key never names a skin. Two figures that aren't twins may still be that close by chance, with different skins.
- A near match is more often made by a small change than by a new hat or a new coat color.
- A page uses at most four parts for each feature, and a page of fewer than forty figures uses at most three.

### Sheets
These sizes are those on A4, and on A5 they're reduced with the sheet.
- Each color plainly fits its name in the key, and the page is bright and cheerful.
- A black-and-white page has only black and white. Its key also has gray, to fade the figures that don't matter.
- The key's "left" and "right" are the reader's, and not the figure's.
- The key's numbers may be as small as 1 mm. On a key of 120 they're about 1.2 mm.
- The notes count on Georgia or Times to fit on the paper.
- A book's page has the figures at the same size and places as the single page, and its foot says "Puzzle 2" in 6 mm type. Its options are in 3 mm type, at the right of that line and of its answer's heading.
- An answer in a book shows the twins and then the impostors, each in the order of their numbers, and has the key's notes word for word, with their heading.
- On a solutions sheet, figures are no smaller than on a page of 120, and all type is 3 mm or more. Nothing is cut off or runs into another figure or any text, even with six impostors of five differences.
- A5 is a little narrower for its height than A4, so the reduced sheet fills its width, and is centered with about a third of a millimeter to spare above and below.
- A sheet's foot doesn't name its paper, so a key on either paper answers a page on the other.

### Options
- A seed alone doesn't name a puzzle. `--key` trusts the options that it's given, and names them at the key's foot, so with one left out it prints another puzzle's key.
- `-n 40-40` without `--book` is a range, and is refused.

### Saving
- A saved file is never renamed, and is only read to see whether a key or a solutions sheet is unchanged. So one from when names gave only the seed, such as a black-and-white `twins-5.svg`, is replaced by `-s 5`.
- A page or a key that's read-only, or is a link, isn't replaced. But the superuser may replace one that's read-only.
- If a key or a solutions sheet has the size of the new one but can't be read, the save exits with 3, and leaves it and its pages alone.
- Runs that save to the same folder take turns, so one may wait for another.
- A book's folder that's a link isn't followed, so the save fails.
- If a book can't be made, its own folder isn't made, but the `--out` folder may be.
