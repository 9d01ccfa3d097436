# Reviews

## 2027-01-08, at 6cfa13c
I found one small bug, and no unfair puzzle or wrong answer.

### Bug: the printed paths are wrong if the folder's name isn't UTF-8
- **Input:** `twins -s 1 -o "$(printf 'no\353l')"`, which is "noël" in Latin-1, as on an old shared drive. `--book 2` does the same.
- **Right answer:** the paths of the saved files, with the folder's own bytes (`6e 6f eb 6c`), or a refusal. README.md says that a run "prints the paths of its files".
- **What it did:** it saved the files in the right folder and exited with 0, but printed the folder as `6e 6f f4 8f bb ab 6c`. None of the printed paths exists, so a script that passes them on finds nothing. "noël" in UTF-8 works.

### For the owner to decide
1. **A book's page can lead to the wrong key.** README.md says to give `--key` the seed at the page's foot. A single page's foot begins "Puzzle 2" for seed 2, and a book's second page says "Puzzle 2" too. For that page of `--book 3 -s 7`, the twins are 8 and 11. But `-s 2 --key` says 18 and 25, with no warning, and its own foot begins "Puzzle 2 · 40 figures". The right seed is 702. No printed sheet names its book either, so loose solutions from two books can be mixed up.
2. **A5 refuses more than 66 figures.** `-n 67 --paper a5` exits with 2, though the ticket sets no limit and the settled bar says "on A4". This is the open question in NOTES.md. The measurement behind it holds: in Chromium a wink on an A5 page of 66 changes 1.05 mm².
3. **Keys and solutions can show a difference smaller than the bar.** By scaling that measurement, a wink is about 0.7 mm² on an A5 key of 66, and 0.4 mm² on an A5 key of 120, which isn't refused. That key's numbers are under 1 mm. The notes still name each difference.
4. **Saving a puzzle again can remove its page.** If the disk only says that it's full when a file is synced, as a network drive may, the run exits with 3 and leaves just the key. I saw that with `strace -e inject=fsync:error=ENOSPC:when=5 twins -s 3 -n 12 -o k`, over an earlier save. README.md allows it as a disk error, and the same command makes the page again, but not any edits that were made to it by hand.
5. **A read-only page is replaced when root runs the program,** with exit 0. NOTES.md says without exception that it isn't. I couldn't try another user.

### What I tried, with no fault
- **Puzzles.** A separate solver read the parts back from the SVG of 3,270 pages, over every size, difference and mode. It checked the one pair, near matches, rarity, the twins' places, and the key's circles, number of rings and words. Each A5 sheet was the A4 one but for its size. The twins' parts were about as common as anyone's.
- **Books.** The same solver checked the pages, contents and solutions of 60 books (526 puzzles) on both papers. The search found all of 59,400 more puzzles. A book of 99 saves in under a second.
- **Pictures.** Chromium painted 2,295 near matches from 40 A5 pages of 66. Every difference met the bar for all three kinds of sight. I also looked at a page, two keys and a solutions sheet. Nothing was printed.
- **A4.** 200 pages, their keys and a book of 99 match the bytes from before there was A5.
- **Saving.** After about 400 kills, interrupts and disk errors, each at a chosen file call, no page lacked its answer, and a second run completed the save and left nothing else behind. I also tried six runs at once, a book inside a book's folder, a limit on file size, links, and a pipe or a folder in a file's place.
- **Options.** The edge of each range, malformed ranges and papers, odd folder names, and a full or closed standard output.
