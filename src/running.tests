// Helpers for the tests that run the command, inside main.tests' `with_tool`.
import server/scenarios { CommandResult, main_host, run_command }
import ./answer_key { key_page }
import ./books { Plan, make_book }
import ./casting
import ./pages { book_page, puzzle_page }
import ./papers { Paper }
import ./puzzles { Recipe }
import ./solutions { solutions_sheet }

pub fn saved_files() -> Map<Text, List<u8>> { main_host().edit_disk((edit disk) => disk.files) }

pub fn page_for(recipe: Recipe) -> Text { puzzle_page(casting.make_puzzle(recipe), :a4) }

pub fn key_for(recipe: Recipe) -> Text { key_page(casting.make_puzzle(recipe), :a4) }

pub fn expect_lines(arguments: Str, lines: [Str]) {
  expect run_command(arguments) == CommandResult { stdout: lines.join("\n") + "\n" }
}

// Expects a run to save just what the same options print, and to leave every other file alone.
pub fn expect_save(options: Str, stem: Str) {
  (page, key) = ("book/{stem}.svg", "book/{stem}-key.svg")
  var expected = saved_files()
  expected[page] = run_command(options).stdout.into_bytes()
  expected[key] = run_command("{options} --key").stdout.into_bytes()
  expect run_command("{options} --out book") == CommandResult { stdout: "{page}\n{key}\n" }
  expect saved_files() == expected
}

// Returns each of a book's files, in the order that they're listed.
pub fn files_for(plan: Plan, folder: Str, paper: Paper = :a4) -> List<(Text, Text)> {
  book = make_book(plan)
  pages = List.filled_by(plan.size, at => {
    ("{folder}/puzzle-{(at + 1).zero_pad(2)}.svg", book_page(book, at + 1, paper))
  })

  pages + List.filled_by((plan.size + 2) / 3, at => {
    ("{folder}/solutions-{(at + 1).zero_pad(2)}.svg", solutions_sheet(book, at + 1, paper))
  })
}

// Expects a run to save just this book, and to leave every other file alone.
pub fn expect_book(arguments: Str, plan: Plan, folder: Str, paper: Paper = :a4) {
  files = files_for(plan, folder, paper)
  var expected = saved_files()
  for (name, svg) in files { expected[name] = copy svg.bytes }
  expect_lines(arguments, files.map(file => file.0[..]))
  expect saved_files() == expected
}
