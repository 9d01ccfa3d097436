// The command line: what it may say, and how to say a recipe on it.
import cli
import ./books { BookSize, Plan }
import ./figures { Mode }
import ./papers { Paper }
import ./puzzles { Recipe }
import ./spans { Span }

// The help and a `where`'s message can't name a constant, so they spell out these limits, and also
// `books.max_seed` and `Paper.a5.max_figures`. A test holds their words to those sources.
type FigureSpan = Span
  where it.is_within(puzzles.min_figures, puzzles.max_figures), "must be 12 to 120"

type DifferenceSpan = Span
  where it.is_within(puzzles.min_differences, puzzles.max_differences), "must be 1 to 5"

// Makes an SVG page of gift bearers, only two of whom are exactly alike.
//
// With --book it makes a whole book, from easy to hard, as in: --book 5 -s 7 -n 12-40 -d 3-1
// Then -n and -d may each be a range, from the first puzzle to the last, and the seed is at most
// 999999999. It lists each puzzle's options and twins, or with --out it saves the pages and their
// solutions, in a folder of the book's own.
//
// With --paper a5, each sheet is the A4 one, reduced to 148 by 210 mm, and saved names get -a5.
// An A5 page has at most 66 figures, so that every difference can be seen.
//
pub data Options {
  // the puzzle's or the book's number, which is random if it's left out
  seed: u64?,
  // how many gift bearers there are (12 to 120)
  figures: FigureSpan = Span { first: puzzles.default_figures },
  // how many details set a figure apart from its near match (1 to 5)
  differences: DifferenceSpan = Span { first: puzzles.default_differences },
  // draw line art, in which no difference depends on color
  black_and_white: Bool,
  // save the page and its key, or the book, in this folder, and print their names
  out: cli.File?,
  // print the key in place of the page
  key: Bool,
  // make a book of this many puzzles
  book: BookSize?,
  // the size of the sheets: a4 or a5
  paper: Paper = :a4,
}
  where not key or book is none, "a book has solutions in place of keys, so leave out --key",
    not key or seed is not none, "--key needs the --seed that's at the foot of the page",
    not key or out is none, "--out already saves the key, so leave out --key",
    book is not none or not figures.is_range(), "a range of --figures needs --book",
    book is not none or not differences.is_range(), "a range of --differences needs --book",
    figures.ends().0 <= figures.ends().1, "a book can't get easier, so --figures can't fall",
    differences.ends().0 >= differences.ends().1,
    "a book can't get easier, so --differences can't rise",
    book is none or seed is none or (seed is some(number) and number <= books.max_seed),
    "a book's --seed must be at most 999999999",
    // A key or a book's contents can be printed for any crowd, since neither is a page to solve.
    key or (book is not none and out is none) or figures.ends().1 <= paper.max_figures,
    "on a5, --figures must be at most 66, or some differences would be too small to see"

pub Options is cli.Cli {
  seed as "-s --seed",
  figures as "-n --figures N[-N]",
  differences as "-d --differences N[-N]",
  black_and_white as "-b --black-and-white",
  out as "-o --out FOLDER",
  key as "-k --key",
  book as "--book P",
  paper as "--paper SIZE"
}

fn Options.mode(self) -> Mode {
  if @black_and_white { :black_and_white } else { :color }
}

pub fn Options.recipe(self, seed: u64) -> Recipe {
  Recipe { seed, size: @figures.first, differences: @differences.first, mode: @mode() }
}

pub fn Options.plan(self, size: BookSize, seed: u64) -> Plan {
  Plan {
    seed: Int(seed),
    size,
    figures: @figures.ends(),
    differences: @differences.ends(),
    mode: @mode(),
  }
}

// A number that the program picks is kept short, so that it's easy to copy from a printed page.
const random_seeds = 1_000_000

pub fn random_seed() -> u64 { u64(Random.below(random_seeds)) }

// The command's options that make this puzzle alone, or with --key its key.
pub fn options_for(recipe: Recipe) -> Text {
  mode = if recipe.mode is :black_and_white { " -b" } else { "" }
  "-s {recipe.seed} -n {recipe.size} -d {recipe.differences}{mode}"
}
