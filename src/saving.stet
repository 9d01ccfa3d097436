// What --out does: saves a puzzle or a book in a folder, and prints the paths of its files.
import io
import system
import ./answer_key { key_page }
import ./books { Book, make_book }
import ./casting { make_puzzle }
import ./command_line { Options, random_seed }
import ./file_names { book_folder_name, book_page_name, key_name, page_name, solutions_name }
import ./pages { book_page, puzzle_page }
import ./papers { Paper }
import ./puzzles { Puzzle }
import ./solutions { solutions_sheet }
import ./svg_files { SvgFile, save_with_answers }

pub fn save_and_list(options: Options, path: Path) {
  folder = io.Folder.open_or_create(path)

  // Another run may be picking the same seed, or saving under the same names.
  _lock = folder.lock()

  seed = options.seed else unused_seed(options, folder)
  saved = match options.book {
    some(size) => save_book(make_book(options.plan(size, seed)), options.paper, folder)
    none => save_puzzle(make_puzzle(options.recipe(seed)), options.paper, folder)
  }

  // A path's text has escapes for any bytes that aren't UTF-8, so this prints the bytes themselves.
  io.write_stdout(system.raw_name_bytes(saved.map(name => "{path}/{name}\n").join("")))
}

// Picks a seed with which these options would replace nothing.
fn unused_seed(options: Options, folder: io.Folder) -> u64 {
  var seed = random_seed()
  while names_needed(options, seed).any(name => folder.exists(name)) { seed += 1 }
  seed
}

fn names_needed(options: Options, seed: u64) -> List<Text> {
  if options.book is some(size) {
    return [book_folder_name(options.plan(size, seed), options.paper)]
  }

  recipe = options.recipe(seed)
  [page_name(recipe, options.paper), key_name(recipe, options.paper)]
}

// Returns the names of the page and the key.
fn save_puzzle(puzzle: Puzzle, paper: Paper, folder: io.Folder) -> List<Text> {
  page = SvgFile { name: page_name(puzzle.recipe, paper), svg: puzzle_page(puzzle, paper) }
  key = SvgFile { name: key_name(puzzle.recipe, paper), svg: key_page(puzzle, paper) }
  names: List<Text> = [page.name, key.name]
  save_with_answers([page], key, folder)
  names
}

// Saves one sheet of solutions at a time, with the pages that it answers, in the book's own folder.
// Returns the paths of the pages and then of the solutions, from `folder`.
fn save_book(book: Book, paper: Paper, folder: io.Folder) -> List<Text> {
  book_name = book_folder_name(book.plan, paper)
  folder.make_folders(book_name)
  book_folder = folder.subfolder(book_name)

  var page_names = List<Text>(), solutions_names = List<Text>()
  for sheet_number in 1..=book.plan.solution_sheets() {
    page_files = book.plan.answered_on(sheet_number)
      .map(number => SvgFile { name: book_page_name(number), svg: book_page(book, number, paper) })

    answers = SvgFile {
      name: solutions_name(sheet_number),
      svg: solutions_sheet(book, sheet_number, paper),
    }

    save_with_answers(page_files, answers, book_folder)
    for page in page_files { page_names.push(page.name) }
    solutions_names.push(answers.name)
  }

  (page_names + solutions_names).map(name => "{book_name}/{name}")
}
