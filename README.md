# Find the Twins

Find the Twins is a command that makes picture puzzles for an activity book. Each page shows a crowd of cartoon gift bearers, only two of whom are exactly alike, and every other figure has a near match. A page comes with a key, which circles the twins and says what spoils the closest impostors. You can make one puzzle or a whole book, as SVG sheets for A4 or A5 paper.

## Making a puzzle
Build the program with `stet build -o tmp/twins`. Then this command saves puzzle 7 and its key in a folder, and prints their paths:

    $ tmp/twins --seed 7 --out puzzles
    puzzles/twins-7.svg
    puzzles/twins-7-key.svg

Open the two files in a browser to see or print them. The page has forty figures, and the key says "The twins are 16 and 33." Its notes read like this one: "Number 18 has drop earrings, but the twins have bare ears."

Here are some other things to try:

    tmp/twins --out puzzles                            # saves a new puzzle, with a random seed
    tmp/twins --seed 7 > page.svg                      # prints page 7, and saves no key
    tmp/twins --seed 7 --key > key.svg                 # prints its key
    tmp/twins -n 15 -d 3 --black-and-white -o puzzles  # saves an easy one, to color in
    tmp/twins --book 12 -n 12-60 -d 3-1 -o books       # saves a whole book, from easy to hard
    tmp/twins --book 12 --paper a5 -o books            # saves a book for a folded booklet

## Options
| Option | Meaning |
|-|-|
| `-s`, `--seed N` | The puzzle's number, which is random if it's left out |
| `-n`, `--figures N` | How many figures there are: 12 to 120, and 40 by default |
| `-d`, `--differences N` | How many details set a figure apart from its near match: 1 (the default, and the hardest) to 5 |
| `-b`, `--black-and-white` | Line art, in which no difference depends on color |
| `-o`, `--out FOLDER` | Saves the page and its key there. With `--seed` it replaces any files with their two names, and otherwise it picks a seed whose names are free |
| `-k`, `--key` | Prints the key in place of the page. Give it the page's seed and options, which are at the page's foot. For a book's page, see "Books" |
| `--book P` | Makes a book of 2 to 99 puzzles, as described below |
| `--paper SIZE` | `a4` (the default) or `a5`, in lower or upper case. An A5 page has at most 66 figures |

A file's name says which puzzle it is. After the seed comes `-nN` if the figures aren't 40, `-dN` if the differences aren't 1, `-b` for black and white, `-a5` for A5, and `-key` for the key. So `-s 5` saves `twins-5.svg` and `twins-5-key.svg`, and `-s 5 -n 15 -d 3 -b` saves `twins-5-n15-d3-b.svg` and `twins-5-n15-d3-b-key.svg`.

The colors suit readers with red-green color blindness (protanopia or deuteranopia). Other kinds of color blindness are out of scope, though no difference on a black-and-white page depends on color.

A black-and-white puzzle never has its twins at the same two numbers as the color puzzle with the same seed, figures and differences. Other puzzles with one seed, such as `-n 40` and `-n 41`, may resemble each other, so use a new seed if that matters.

The command exits with 1 if it finds no fair puzzle, 2 for a wrong option, and 3 if it can't write.

## Printing
**Print at full size (100%), with no margins, on the sheet's own paper:** A4, or A5 for `--paper a5`. Turn off "fit to page". The sheets have their own white border.

A difference has to change a square millimeter to be seen, and a wink on the fullest pages only just does. With margins, or on smaller paper, a browser shrinks the sheet to fit. Margins of 10 mm shrink an A4 page to 91%, which takes that wink below the square millimeter.

## Books
With `--book P`, `-n` and `-d` each take a number, or a range from the first puzzle to the last. The puzzles are spread evenly along each range and rounded to whole numbers, with halves going to the harder side. `-b` covers the whole book. A book's seed is at most 999999999, and is random if it's left out. Puzzle k has the seed 100 × that + k, and is just the puzzle that this seed and its options give alone.

Without `--out`, it saves nothing and prints the contents:

    $ tmp/twins --book 3 -s 0 -n 15-20 -d 2 -b
    Puzzle 1: -s 1 -n 15 -d 2 -b, twins 4 and 10
    Puzzle 2: -s 2 -n 18 -d 2 -b, twins 2 and 6
    Puzzle 3: -s 3 -n 20 -d 2 -b, twins 1 and 11

With `--out FOLDER`, the book gets its own folder in there, such as `twins-7-book5-n12-40-d3-1-b`, whose name leaves out the defaults as a page's does. The run prints the paths of its files:
- `puzzle-01.svg` onward are the pages. Each one's foot says "Puzzle 1" and so on, and gives its options in small type, just as the contents do.
- `solutions-01.svg` onward have three answers each. An answer shows the twins, circled, and the closest impostors with their mistakes ringed, above the key's notes. Its page's options are beside its heading, so loose solutions can be matched to their book.

**To get a book page's key,** add `--key` to the options at its foot. The number after "Puzzle" is only its place in the book, and isn't its seed. The second page of `--book 3 -s 7` says "Puzzle 2" and `-s 702 -n 40 -d 1`, so its key is:

    tmp/twins -s 702 -n 40 -d 1 --key > key.svg

Saving the same book again replaces its own files and no others. With no seed, it picks one whose folder doesn't exist. If any puzzle can't be made, nothing is saved. If a save fails or is interrupted, every page that's there has its answer, and the same options complete the book, with the seed from the folder's name.

A range that gets easier, a range without `--book`, and `--key` with `--book` are refused.

## A5
`--paper a5` makes a page, a key or a book on sheets of 148 by 210 mm, which is A4 folded in half. Each is the A4 sheet reduced evenly to fit, type and all, so it has the same crowd, numbers and words. A book's contents are the same on either paper.

Names get `-a5` after the other options, as in `twins-5-n15-d3-b-a5.svg`, `twins-5-n15-d3-b-a5-key.svg` and the folder `twins-7-book4-n12-40-d3-1-a5`, whose files keep their names. So a save on one paper never replaces one on the other.

**An A5 page has at most 66 figures.** With more, a wink would change less than a square millimeter, which is too little to see. Printing or saving such a page, or saving a book that has one, is refused with exit 2. `--key` and a book's contents work for any crowd.

## Pages that you printed earlier
**Keep the key or the solutions that were made with an older page.** Two kinds of puzzle have been given new crowds: those whose twins stood one above the other, such as `-s 21`, and black-and-white ones that had their color puzzle's answer, such as `-s 1 -n 20 -b`, whether alone or in a book. For those, `--key` gives the new crowd's key, and saving again replaces the old files.

## How it works
A figure has one part for each of 22 features, six of which are colors. Earflaps cover the earrings, dark glasses the eyes, a high scarf the mouth, and a tall parcel the coat's fastening.

| In src/ | Job |
|-|-|
| main, command_line, spans | The choice of job, the options and their refusals, and ranges such as 12-40 |
| parts, figures | The catalog, what shows on a figure, and what counts as a difference |
| casting, puzzles | A search that proposes crowds, and the check that accepts only fair ones |
| books, contents | Which puzzles a book has, and the list of them that's printed |
| art, portraits, shapes | The drawing of each part, the order they're stacked in, and their SVG |
| papers, sheets | The sizes of paper, and the frame that every sheet has |
| layout, crowds | Where the figures stand, and their drawing with numbers and snow |
| pages, answer_key, solutions | The three kinds of sheet: a page, its key, and a book's answers |
| spoilers, markings | The notes, circles and rings that a key and a book's answers share |
| saving, file_names, svg_files | What `--out` saves, under which names, and in what order, so that no page is left without its answer |

Run `stet prove` for the proofs, and `stet test --scripts` for the tests. Most tests are beside their module, in a .tests file, and the scripts in test/ try the built program. A new part needs its name described in src/art.tests.

## What's proved, and what's tested
A *recipe* is a puzzle's seed and options, apart from the paper. An *impostor* is a near match of the twins.

**Proved:**
- A feature counts as a difference just when the two figures have different parts for it, neither part is covered, and it isn't a color on a black-and-white page.
- Two figures have no difference just when they show the same parts.
- The list of parts to draw for a figure has every part that shows, and no other.
- In black and white, figures that differ only in color show the same parts, and a figure's shapes are filled only with black or white.
- The list of impostors has all of the twins' near matches, and nobody else.
- The list of an impostor's mistakes has all of its differences from the twins, and nothing else. Each gives the part that the impostor shows, and the part that both twins show instead.
- Each puzzle in a book gets the seed, figures and differences that "Books" describes. None has fewer figures or more differences than the one before it.
- Books with different seeds share no recipe.
- Each puzzle in a book is assigned to just one solutions sheet, in order and three to a sheet.

**Checked on every run,** by a check that's proved to refuse any puzzle that breaks one of these rules:
- Exactly one pair shows the same parts, and they don't have consecutive numbers.
- The twins don't stand one above the other. The proof takes the layout code's word for which places those are. That they're the ones in adjoining rows and less than a column apart is only tested, at every crowd size.
- In black and white, the twins aren't at the same two places as in the color puzzle with the same seed, figures and differences.
- Every figure has a near match at exactly the chosen number of differences, and only the twins are closer.
- The twins have three to six impostors.
- Every figure has a near match with the same skin, and every impostor has the twins' skin.
- A part that shows at all shows on at least four figures, and on at least one in eight.

All of these proofs are about lists of parts, shapes and puzzles, and not about the finished sheets. They trust src/parts.stet to say which features are colors and what covers what. Reading the command line, turning the lists into pictures and words, sizing them for the paper and saving them are only tested.

**Only tested:**
- **The search.** It finds a fair puzzle, and over many pages the twins' parts are about as common as anyone's.
- **Seeing a difference.** Each difference on a page changes a square millimeter by 0.1 in Oklab, with ordinary sight and with simulated protanopia and deuteranopia, and each cover hides all of its detail. The tests paint figures at the smallest size that a page has, though keys and solutions may draw them smaller. They try every pair of parts, and every mix within seven groups of features that overlap, but not every whole figure.
- **Pages.** The SVG paints just the puzzle's figures, with none covered or off the paper, and has no color in black and white. Sheets keep their patterns when several are pasted into one HTML document.
- **Keys.** A key circles the twins, rings just the impostors' mistakes, and words its notes rightly. Each part's name fits its rough shape or color, but whether a star is a good star takes a person to judge.
- **Books.** A book's page is the single page but for its foot. Its answer is under its own number and agrees with its key, and the options on the page, on the answer and in the contents all make that key. Solutions are large enough to read on A4, and nothing on them collides or is cut off.
- **A5.** Each sheet is the A4 one but for its outer size, and a page of more than 66 figures is refused before anything is printed or saved.
- **Staying the same.** src/pins.tests pins the crowds of 200 recipes, and every byte of three pages with their keys and of two books.
- **Names.** No two puzzles, books or papers share a name. A save leaves every other file alone, and one with no `--seed` replaces nothing. The printed paths have the folder's own bytes, even if those aren't UTF-8.
- **Saves that fail.** A kill, a power loss, a failing disk or a second run leaves no page without its answer, and the same command completes the save. If a key or a solutions sheet is unchanged, its pages stay whole, old or new. Otherwise, a crash or a disk error can leave an answer with no page. A single puzzle's save changes nothing if it finds no room as it writes, or can't replace one of its two files. A book is saved three pages at a time, so part of it may have been saved.

The tests paint with src/canvas.tests, judge colors with src/sight.tests and read SVG with src/viewer.tests, so none of them tries a real browser, printer or reader. Whether text fits is judged by an estimate of the letters' width.
