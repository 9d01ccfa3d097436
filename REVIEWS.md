# Reviews

## 2027-01-08, at 6cfa13c
I found one small bug, and no unfair puzzle or wrong answer.

### Bug: the printed paths are wrong if the folder's name isn't UTF-8
- **Input:** `twins -s 1 -o "$(printf 'no\353l')"`, which is "noël" in Latin-1, as on an old shared drive. `--book 2` does the same.
- **Right answer:** the paths of the saved files, with the folder's own bytes (`6e 6f eb 6c`), or a refusal. README.md says that a run "prints the paths of its files".
- **What it did:** it saved the files in the right folder and exited with 0, but printed the folder as `6e 6f f4 8f bb ab 6c`. None of the printed paths exists, so a script that passes them on finds nothing. "noël" in UTF-8 works.

### For the owner to decide
1. **A book's page can lead to the wrong key.** README.md says to give `--key` the seed at the page's foot. A single page's foot begins "Puzzle 2" for seed 2, and a book's second page says "Puzzle 2" too. For that page of `--book 3 -s 7`, the twins are 8 and 11. But `-s 2 --key` says 18 and 25, with no warning, and its own foot begins "Puzzle 2 · 40 figures". The right seed is 702. No printed sheet names its book either, so loose solutions from two books can be mixed up.
2. **A5 refuses more than 66 figures.** `-n 67 --paper a5` exits with 2, though the ticket sets no limit and the settled bar says "on A4". This is the open question in NOTES.md. The measurement behind it holds: in Chromium a wink on an A5 page of 66 changes 1.05 mm².
3. **Keys and solutions can show a difference smaller than the bar.** By scaling that measurement, a wink is about 0.7 mm² on an A5 key of 66, and 0.4 mm² on an A5 key of 120, which isn't refused. That key's numbers are under 1 mm. The notes still name each difference.
4. **Saving a puzzle again can remove its page.** If the disk only says that it's full when a file is synced, as a network drive may, the run exits with 3 and leaves just the key. I saw that with `strace -e inject=fsync:error=ENOSPC:when=5 twins -s 3 -n 12 -o k`, over an earlier save. README.md allows it as a disk error, and the same command makes the page again, but not any edits that were made to it by hand.
5. **A read-only page is replaced when root runs the program,** with exit 0. NOTES.md says without exception that it isn't. I couldn't try another user.

### What I tried, with no fault
- **Puzzles.** A separate solver read the parts back from the SVG of 3,270 pages, over every size, difference and mode. It checked the one pair, near matches, rarity, the twins' places, and the key's circles, number of rings and words. Each A5 sheet was the A4 one but for its size. The twins' parts were about as common as anyone's.
- **Books.** The same solver checked the pages, contents and solutions of 60 books (526 puzzles) on both papers. The search found all of 59,400 more puzzles. A book of 99 saves in under a second.
- **Pictures.** Chromium painted 2,295 near matches from 40 A5 pages of 66. Every difference met the bar for all three kinds of sight. I also looked at a page, two keys and a solutions sheet. Nothing was printed.
- **A4.** 200 pages, their keys and a book of 99 match the bytes from before there was A5.
- **Saving.** After about 400 kills, interrupts and disk errors, each at a chosen file call, no page lacked its answer, and a second run completed the save and left nothing else behind. I also tried six runs at once, a book inside a book's folder, a limit on file size, links, and a pipe or a folder in a file's place.
- **Options.** The edge of each range, malformed ranges and papers, odd folder names, and a full or closed standard output.

## 2027-01-08, at b063d9b
A second review, which looked where the first didn't. I found one very small bug, and no unfair puzzle or wrong answer.

### Bug: a black-and-white page can be the color page with the color taken out
- **Input:** `twins -s 33166 -n 12`, and then the same with `-b`.
- **Right answer:** two different crowds. NOTES.md says that "a seed's black-and-white page isn't its color page with the color taken out".
- **What it did:** it drew the same twelve figures in the same order. Both keys give 7 and 10 as the twins, and have the same four notes. Each page is a fair puzzle alone. This is the only such seed under a million with `-n 12`, so it matters less than point 1 below, which is common.

### For the owner to decide
1. **A puzzle often gives away another that has the same seed.** `-s 1 -n 20` has its twins at 3 and 7 both with and without `-b`. `--book 12 -s 7 -n 20` shares the answers to puzzles 6, 7, 9 and 12 with its `-b` edition. So a child who has solved the color pages already knows some of the answers for those to color in. The table counts such answers in books of 99 with the seeds 0 to 9. A change of size can also keep the twins' whole outfit: `-n 40` and `-n 41` drew the very same twins for 153 of the seeds 0 to 199, such as `-s 1`. No rule forbids either, and a cure would change crowds that have to stay as they are. Using a new seed for each edition avoids both.

   | Options | Same answer with `-b`, of 990 | With the next seed's `-b` page instead |
   |-|-|-|
   | `-n 12` | 268 | 24 |
   | `-n 20` | 393 | 3 |
   | `-n 20 -d 2` | 458 | 4 |
   | `-n 20 -d 5` | 13 | 8 |
   | `-n 40` | 54 | 2 |
2. **Printing from a browser can take a wink below the bar.** With margins of 10 mm, Chromium shrinks an A4 sheet to 91% and an A5 sheet to 87%. By scaling, a wink then changes about 0.9 mm² on an A4 page of 120, and 0.8 mm² on an A5 page of 66. With no margins the size is right. README.md doesn't say to print at full size. On US Letter, an A4 page spills onto a second sheet.

The first review's point 5 only concerns root's privileges. With those dropped, a read-only page or key is refused with exit 3, and the page keeps its edits.

### What I tried, with no fault
- **Shortcuts to the answer.** I counted over 153,600 crowds, from a separate caller of the program's search, at ten sizes, with 1, 3 and 5 differences, in both modes. The twins wore a page's rarest part at most three points more often than anyone else. No part or place gave them away, and no two seeds gave the same crowd.
- **Line art at its smallest.** Chromium painted 4,108 near matches from 40 black-and-white A4 pages of 120, at 600 dpi with every dot black or white. The least change was a wink, at 1.05 mm².
- **Real type.** Chromium measured the text of 200 keys and 66 solutions sheets, most with long notes. None was cut off or ran into other text, in Liberation Serif, which has Times's widths, or in the wider DejaVu Serif. Georgia wasn't available.
- **Printing.** Pages, keys and a solutions sheet each made a PDF of one sheet on their own paper. Nothing was printed on paper.
- **Sheets in one document.** Across 687 pages, keys and solutions, including books that share puzzles, no id had two meanings.
- **Saving.** I tried 28 forms of folder path, umasks, shared and unwritable folders, a hard link, and backups whose names resemble the program's own. A page saved again keeps its permissions. I also made the system refuse locks, modes and its newer file calls. Where a folder can't be locked, the save exits with 3 and changes no file. A path through a folder that's missing, as in `-o missing/../book`, is refused too.
- **Options.** Repeated and joined options, the largest seed, and numbers with signs, leading zeros or too many digits.
