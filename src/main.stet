import cli
import io
import system
import ./answer_key { key_page }
import ./books { Book, BookSize, Plan, make_book }
import ./casting
import ./command_line { Options }
import ./crowds
import ./file_names { book_folder_name, book_page_name, key_name, page_name, solutions_name }
import ./pages { book_page, puzzle_page }
import ./papers { Paper }
import ./puzzles { Puzzle, Recipe }
import ./solutions { solutions_sheet }
import ./svg_files { SvgFile, save_with_answers }

// A number that the program picks is kept short, so that it's easy to copy from a printed page.
const random_seeds = 1_000_000

fn random_seed() -> u64 { u64(Random.below(random_seeds)) }

// Picks a seed that has no page or key for these options in the folder yet.
fn unused_seed(options: Options, folder: io.Folder) -> u64 {
  var recipe = options.recipe(random_seed())
  paper = options.paper
  while folder.exists(page_name(recipe, paper)) or folder.exists(key_name(recipe, paper)) {
    recipe.seed += 1
  }

  recipe.seed
}

fn save(options: Options, path: Path) {
  folder = io.Folder.open_or_create(path)

  // Another run may be picking the same seed, or saving the same puzzle.
  _lock = folder.lock()

  recipe = options.recipe(options.seed else unused_seed(options, folder))
  paper = options.paper
  save_pair(casting.make_puzzle(recipe), paper, folder)
  print_paths(path, [page_name(recipe, paper), key_name(recipe, paper)])
}

// A path's text has escapes for any bytes that aren't UTF-8, so this prints the bytes themselves.
fn print_paths(folder: Path, files: [Text]) {
  io.write_stdout(system.raw_name_bytes(files.map(file => "{folder}/{file}\n").join("")))
}

fn save_pair(puzzle: Puzzle, paper: Paper, folder: io.Folder) {
  page = SvgFile { name: page_name(puzzle.recipe, paper), svg: puzzle_page(puzzle, paper) }
  key = SvgFile { name: key_name(puzzle.recipe, paper), svg: key_page(puzzle, paper) }
  save_with_answers([page], key, folder)
}

// Picks a seed whose book isn't in the folder yet.
fn unused_book_seed(options: Options, size: BookSize, folder: io.Folder) -> u64 {
  var seed = random_seed()
  while folder.exists(book_folder_name(options.plan(size, seed), options.paper)) { seed += 1 }
  seed
}

fn save_book(options: Options, size: BookSize, path: Path) {
  shelf = io.Folder.open_or_create(path)

  // Another run may be picking the same seed, or saving the same book.
  _lock = shelf.lock()

  plan = options.plan(size, options.seed else unused_book_seed(options, size, shelf))
  book = make_book(plan)
  name = book_folder_name(plan, options.paper)
  shelf.make_folders(name)
  save_sheets(book, options.paper, shelf.subfolder(name))

  files = List.filled_by(plan.size, at => book_page_name(at + 1))
    + List.filled_by(plan.solution_sheets(), at => solutions_name(at + 1))
  print_paths(path, files.map(file => "{name}/{file}"))
}

// Each sheet of solutions is saved as the key of the pages that it answers.
fn save_sheets(book: Book, paper: Paper, folder: io.Folder) {
  for sheet in 1..=book.plan.solution_sheets() {
    pages = book.plan.answered_on(sheet)
      .map(number => SvgFile { name: book_page_name(number), svg: book_page(book, number, paper) })

    key = SvgFile { name: solutions_name(sheet), svg: solutions_sheet(book, sheet, paper) }
    save_with_answers(pages, key, folder)
  }
}

// Lists the options that make each puzzle alone, and its twins.
fn contents(book: Book) -> Text {
  var lines = ""
  for number in 1..=book.plan.size {
    puzzle = book.puzzle(number)
    twins = "{crowds.number(puzzle.twins.0)} and {crowds.number(puzzle.twins.1)}"
    lines.add("Puzzle {number}: {command_line.options_for(puzzle.recipe)}, twins {twins}\n")
  }

  lines
}

fn run(options: Options) {
  if options.book is some(size) {
    if options.out is some(folder) {
      save_book(options, size, folder.path())
    } else {
      io.write_stdout(contents(make_book(options.plan(size, options.seed else random_seed()))))
    }
  } else if options.out is some(folder) {
    save(options, folder.path())
  } else {
    puzzle = casting.make_puzzle(options.recipe(options.seed else random_seed()))
    paper = options.paper
    io.write_stdout(if options.key { key_page(puzzle, paper) } else { puzzle_page(puzzle, paper) })
  }
}

fn main() -> u8 {
  options = cli.read<Options>("twins") catch e { return cli.report(e) }
  run(options) catch e {
    return match e {
      casting.NoFairCrowd(_) => io.report(1, "twins: no fair puzzle was found, so try another seed")
      io.Error(reason) => io.report(3, "twins: {reason}")
    }
  }

  0
}
