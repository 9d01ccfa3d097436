import cli
import file_changes
import io
import ./answer_key { key_page }
import ./casting
import ./puzzles { CrowdSize, Differences, Puzzle, Recipe }
import ./sheets { puzzle_page }

// Makes an SVG page of gift bearers, only two of whom are exactly alike.
data Options {
  seed: u64?,                    // the puzzle's number, which is random if it's left out
  figures: CrowdSize = 40,       // how many gift bearers there are
  differences: Differences = 1,  // how many details set a figure apart from its near match
  black_and_white: Bool,         // draw line art, in which no difference depends on color
  out: cli.File?,                // save the page and its key in this folder, and print their names
  key: Bool,                     // print the key in place of the page
}
  where not key or seed is not none, "--key needs the --seed that's at the foot of the page",
    not key or out is none, "--out already saves the key, so leave out --key"

Options is cli.Cli {
  seed as "-s --seed",
  figures as "-n --figures",
  differences as "-d --differences",
  black_and_white as "-b --black-and-white",
  out as "-o --out FOLDER",
  key as "-k --key"
}

// A number that the program picks is kept short, so that it's easy to copy from a printed page.
const random_seeds = 1_000_000

fn random_seed() -> u64 { u64(Random.below(random_seeds)) }

// Picks a seed that has no page or key for these options in the folder yet.
fn unused_seed(options: Options, folder: io.Folder) -> u64 {
  var recipe = options.recipe(random_seed())
  while folder.exists(page_name(recipe)) or folder.exists(key_name(recipe)) { recipe.seed += 1 }
  recipe.seed
}

fn Options.recipe(self, seed: u64) -> Recipe {
  Recipe {
    seed,
    size: @figures,
    differences: @differences,
    mode: if @black_and_white { :black_and_white } else { :color },
  }
}

// Gives the seed and each option that isn't the default, so that no two puzzles share a name.
fn file_stem(recipe: Recipe) -> Text {
  usual = Recipe { seed: recipe.seed }
  var stem = "twins-{recipe.seed}"
  if recipe.size != usual.size { stem.add("-n{recipe.size}") }
  if recipe.differences != usual.differences { stem.add("-d{recipe.differences}") }
  if recipe.mode is :black_and_white { stem.add("-b") }
  stem
}

fn page_name(recipe: Recipe) -> Text { "{file_stem(recipe)}.svg" }

fn key_name(recipe: Recipe) -> Text { "{file_stem(recipe)}-key.svg" }

fn save(options: Options, path: Path) {
  folder = io.Folder.open_or_create(path)

  // Another run may be picking the same seed, or saving the same puzzle.
  _lock = folder.lock()

  recipe = options.recipe(options.seed else unused_seed(options, folder))
  save_pair(casting.make_puzzle(recipe), folder)
  io.write_stdout("{path}/{page_name(recipe)}\n{path}/{key_name(recipe)}\n")
}

// Both files are written before any earlier one is touched. Then the old page goes, the key takes
// its place, and the page comes last, so that a run that's cut short can't leave a page with no
// key, or with another's key.
fn save_pair(puzzle: Puzzle, folder: io.Folder) {
  recipe = puzzle.recipe
  options = file_changes.SaveOptions { mode: 0o666 }

  // Each batch puts its file in place as its block ends.
  file_changes.save_many((edit last) => {
    last.stage(folder, page_name(recipe), options, add => add(puzzle_page(puzzle)))
    file_changes.save_many((edit first) => {
      first.stage(folder, key_name(recipe), options, add => add(key_page(puzzle)))
      folder.remove(page_name(recipe))
    })
  })
}

fn run(options: Options) {
  if options.out is some(folder) {
    save(options, folder.path())
  } else {
    puzzle = casting.make_puzzle(options.recipe(options.seed else random_seed()))
    io.write_stdout(if options.key { key_page(puzzle) } else { puzzle_page(puzzle) })
  }
}

fn main() -> u8 {
  options = cli.read<Options>("twins") catch e { return cli.report(e) }
  run(options) catch e {
    return match e {
      casting.NoFairCrowd(_) => io.report(1, "twins: no fair puzzle was found, so try another seed")
      io.Error(reason) => io.report(3, "twins: {reason}")
    }
  }

  0
}
