// These tests run the real main on a simulated machine.
import tasks
import server/scenarios { CommandResult, main_host, read_file, run_command, write_file }
import ./books { Plan }
import ./pages { book_page }
import ./papers { Paper }
import ./puzzles { Recipe }
import ./reading { answers_on, between, figures_on, reduced_to_a5, twins_on, words_in }
import ./solutions { solutions_sheet }
import ./viewer { Mark, marks_on }

fn with_tool(scene: fn()) {
  scenarios.run(main, autostart: false, files: [("taken", "a")], scene)
}

fn saved_files() -> Map<Text, List<u8>> { main_host().edit_disk((edit disk) => disk.files) }

pub fn page_for(recipe: Recipe) -> Text { puzzle_page(casting.make_puzzle(recipe), :a4) }

pub fn key_for(recipe: Recipe) -> Text { key_page(casting.make_puzzle(recipe), :a4) }

test "the options choose the page" with scenarios {
  with_tool(() => {
    usual = Recipe { seed: 7, size: 40, differences: 1, mode: :color }
    expect run_command("--seed 7") == CommandResult { stdout: page_for(usual) }

    small = Recipe { seed: 8, size: 15, differences: 3, mode: :black_and_white }
    expect run_command("-s 8 -n 15 -d 3 -b") == CommandResult { stdout: page_for(small) }
  })
}

test "the number on a random page makes that page again" with scenarios {
  with_tool(() => {
    page = run_command("-n 12").stdout
    expect run_command("-n 12 --seed {between(page, ">Puzzle ", " ")}").stdout == page
  })
}

test "a number that's out of range is refused" with scenarios {
  arguments = each(
    "--figures 11",
    "--figures 121",
    "--differences 0",
    "--differences 6",
    "--seed -1",
    "--seed many",
  )
  with_tool(() => {
    refusal = run_command(arguments)
    expect refusal.exit_code == 2 and refusal.stdout == ""
    expect refusal.stderr.contains(arguments.cut(' ').0)
  })
}

test "--key prints the key of a page that's named by its seed" with scenarios {
  with_tool(() => {
    expect run_command("--seed 7 --key") == CommandResult { stdout: key_for(Recipe { seed: 7 }) }
    expect run_command("--key").exit_code == 2
    expect run_command("--seed 7 --key --out book").exit_code == 2
  })
}

// Expects a run to save just what the same options print, and to leave every other file alone.
fn expect_save(options: Str, stem: Str) {
  (page, key) = ("book/{stem}.svg", "book/{stem}-key.svg")
  var expected = saved_files()
  expected[page] = run_command(options).stdout.into_bytes()
  expected[key] = run_command("{options} --key").stdout.into_bytes()
  expect run_command("{options} --out book") == CommandResult { stdout: "{page}\n{key}\n" }
  expect saved_files() == expected
}

test "a file's name gives its seed, and each option that isn't the default" with scenarios {
  with_tool(() => {
    expect_save("-s 5", "twins-5")
    expect_save("-s 5 -b", "twins-5-b")
    expect_save("-b -d 3 -n 15 -s 5", "twins-5-n15-d3-b")
    expect_save("--seed 5 --figures 40 --differences 1", "twins-5")
    expect_save("-s 1 -n 120", "twins-1-n120")
    expect_save("-s 24 -d 5", "twins-24-d5")
    expect_save("-s 21", "twins-21")
    expect_save("-s 33166 -n 12 -b", "twins-33166-n12-b")
  })
}

// A name used to give only the seed, so the names for `-s 7` may hold another puzzle.
fn write_pair_with_old_names() {
  write_file("book/twins-7.svg", page_for(Recipe { seed: 7, size: 12 }))
  write_file("book/twins-7-key.svg", key_for(Recipe { seed: 7, size: 12 }))
}

test "--out replaces the two files that have its names, whatever is in them" with scenarios {
  with_tool(() => {
    write_pair_with_old_names()
    expect_save("-s 7 -n 12", "twins-7-n12")
    expect_save("-s 7", "twins-7")
  })
}

test "a seed's black-and-white page doesn't replace its color page" with scenarios {
  with_tool(() => {
    expect run_command("-s 5 -o book").exit_code == 0
    expect run_command("-s 5 -b -o book").exit_code == 0
    expect read_file("book/twins-5.svg") == page_for(Recipe { seed: 5 })
    expect read_file("book/twins-5-key.svg") == key_for(Recipe { seed: 5 })
  })
}

fn options_for(recipe: Recipe) -> Text {
  mode = if recipe.mode is :black_and_white { " -b" } else { "" }
  "-s {recipe.seed} -n {recipe.size} -d {recipe.differences}{mode}"
}

test "a folder keeps every puzzle that's saved in it, even at once" (a: Recipe, b: Recipe)
    with scenarios {
  set_time_limit(120s)
  recipes = [
    a,
    Recipe { ..a, seed: b.seed },
    Recipe { ..a, size: b.size },
    Recipe { ..a, differences: b.differences },
    Recipe { ..a, mode: b.mode },
  ]

  with_tool(() => {
    runs = tasks.map(recipes, recipe => run_command("{options_for(recipe)} --out book"))
    for at, recipe in recipes {
      [page, key] = runs[at].stdout.lines() else panic("two names weren't printed")
      puzzle = casting.make_puzzle(recipe)
      expect read_file(page) == puzzle_page(puzzle, :a4)
      expect read_file(key) == key_page(puzzle, :a4)
    }
  })
}

test "a random seed doesn't replace a page that has it already" with scenarios {
  with_tool(() => {
    expect run_command("-s 7 -n 12 --out book").exit_code == 0
    Random.below.answer_next(7)
    expect run_command("-n 12 --out book").stdout
      == "book/twins-8-n12.svg\nbook/twins-8-n12-key.svg\n"
    expect read_file("book/twins-7-n12.svg") == page_for(Recipe { seed: 7, size: 12 })
  })
}

// Draws the same number every time.
type LoadedDie {}

LoadedDie is Random {
  fn below(self, _n: Int) -> Int { 0 }

  fn bytes(self, n: Int) -> List<u8> { Random.bytes(n) }
}

fn unlucky_main() -> u8 {
  with Random = LoadedDie {} { main() }
}

test "runs with no seed only add pages, even at once and whatever is in the folder" (
  is_taken: [Bool; 6],
) with scenarios {
  names = [0, 1, 2].flat_map(seed => ["book/twins-{seed}-n12.svg", "book/twins-{seed}-n12-key.svg"])
  scenarios.run(unlucky_main, autostart: false, () => {
    for at, name in names {
      if is_taken[at] { write_file(name, "earlier") }
    }

    sizes = [12, 12, 13]
    runs = tasks.map(sizes, size => run_command("-n {size} --out book"))
    expect runs[0].stdout != runs[1].stdout
    for at, size in sizes {
      [page, key] = runs[at].stdout.lines() else panic("two names weren't printed")
      seed = between(page, "twins-", "-n").to_u64() else panic("the name has no seed")
      expect read_file(page) == page_for(Recipe { seed, size })
      expect read_file(key) == key_for(Recipe { seed, size })
    }

    for at, name in names {
      if is_taken[at] { expect read_file(name) == "earlier" }
    }
  })
}

test "a folder that can't be made is reported" with scenarios {
  with_tool(() => {
    refusal = run_command("-n 12 --out taken")
    expect refusal.exit_code == 3 and refusal.stdout == "" and refusal.stderr.contains("taken")
    expect read_file("taken") == "a"
  })
}

test "a full disk doesn't cost the page that was saved before" with scenarios {
  with_tool(() => {
    write_pair_with_old_names()
    main_host().edit_disk((edit disk) => { disk.free_bytes = 0 })
    expect run_command("-s 7 --out book").exit_code == 3
    expect read_file("book/twins-7.svg") == page_for(Recipe { seed: 7, size: 12 })
    expect read_file("book/twins-7-key.svg") == key_for(Recipe { seed: 7, size: 12 })
  })
}

test "saving a puzzle again keeps its page, on a disk that only fails at a sync" with scenarios {
  good_syncs = each(0..=8)
  with_tool(() => {
    expect run_command("-s 3 -n 12 -o k").exit_code == 0
    before = saved_files()
    main_host().edit_disk((edit disk) => { disk.syncs_before_failure = good_syncs })
    again = run_command("-s 3 -n 12 -o k")
    if good_syncs == 0 { expect again.exit_code == 3 }
    if good_syncs == 8 { expect again.exit_code == 0 }  // So no sync was left out.
    expect saved_files() == before
  })
}

test "whatever fails while saving, a page always has its own key" with scenarios {
  with_tool(() => {
    write_pair_with_old_names()
    simulate(() => { _ = run_command("-s 7 --out book") })
    page = read_file("book/twins-7.svg") else return
    key = read_file("book/twins-7-key.svg") else panic("the page has no key")
    expect between(key, ">Puzzle ", "<") == between(page, ">Puzzle ", "<")
    expect page.ends_with("</svg>\n") and key.ends_with("</svg>\n")
  })
}

test "two runs that save the same seed at once don't mix their pages and keys" with scenarios {
  second = each("-s 7 -n 12 --out book", "-s 7 -n 12 -b --out book")
  with_tool(() => scenarios.check_concurrent("-s 7 -n 12 --out book", second))
}

fn expect_lines(arguments: Str, lines: [Str]) {
  expect run_command(arguments) == CommandResult { stdout: lines.join("\n") + "\n" }
}

test "--book lists each puzzle's options and twins, and saves nothing" with scenarios {
  with_tool(() => {
    before = saved_files()
    expect_lines("--book 5 -s 7 -n 12-40 -d 3-1", [
      "Puzzle 1: -s 701 -n 12 -d 3, twins 7 and 12",
      "Puzzle 2: -s 702 -n 19 -d 2, twins 2 and 19",
      "Puzzle 3: -s 703 -n 26 -d 2, twins 22 and 26",
      "Puzzle 4: -s 704 -n 33 -d 1, twins 8 and 29",
      "Puzzle 5: -s 705 -n 40 -d 1, twins 8 and 32",
    ])
    expect_lines("--book 3 -s 0 -n 15-20 -d 2 -b", [
      "Puzzle 1: -s 1 -n 15 -d 2 -b, twins 4 and 10",
      "Puzzle 2: -s 2 -n 18 -d 2 -b, twins 2 and 6",
      "Puzzle 3: -s 3 -n 20 -d 2 -b, twins 1 and 11",
    ])
    expect_lines("--book 2 --seed 999999999 --figures 12-120 --differences 5-1", [
      "Puzzle 1: -s 99999999901 -n 12 -d 5, twins 3 and 6",
      "Puzzle 2: -s 99999999902 -n 120 -d 1, twins 30 and 33",
    ])
    expect saved_files() == before
  })
}

test "a book's color puzzles keep their answers, as do black-and-white ones with their own"
    with scenarios {
  with_tool(() => {
    expect_lines("--book 7 -s 7 -n 20", [
      "Puzzle 1: -s 701 -n 20 -d 1, twins 10 and 20",
      "Puzzle 2: -s 702 -n 20 -d 1, twins 2 and 10",
      "Puzzle 3: -s 703 -n 20 -d 1, twins 8 and 15",
      "Puzzle 4: -s 704 -n 20 -d 1, twins 10 and 16",
      "Puzzle 5: -s 705 -n 20 -d 1, twins 1 and 20",
      "Puzzle 6: -s 706 -n 20 -d 1, twins 1 and 8",
      "Puzzle 7: -s 707 -n 20 -d 1, twins 2 and 10",
    ])
    expect_lines("--book 5 -s 7 -n 20 -b", [
      "Puzzle 1: -s 701 -n 20 -d 1 -b, twins 6 and 18",
      "Puzzle 2: -s 702 -n 20 -d 1 -b, twins 9 and 12",
      "Puzzle 3: -s 703 -n 20 -d 1 -b, twins 5 and 20",
      "Puzzle 4: -s 704 -n 20 -d 1 -b, twins 3 and 5",
      "Puzzle 5: -s 705 -n 20 -d 1 -b, twins 9 and 20",
    ])
  })
}

test "each line of a random book's contents makes its puzzle alone" with scenarios {
  with_tool(() => {
    lines = run_command("--book 3 -n 12-15 -d 2-1 -b").stdout.lines().map(line => "{line}.")
    expect lines.size == 3
    for line in lines {
      key = run_command("{between(line, ": ", ",")} --key").stdout
      expect key.contains(">The twins are {between(line, "twins ", ".")}.<")
    }
  })
}

fn expect_refusal(arguments: Str, reason: Str) {
  before = saved_files()
  refusal = run_command(arguments)
  expect refusal.exit_code == 2 and refusal.stdout == "" and refusal.stderr.contains(reason)
  expect saved_files() == before
}

test "a wrong book or range is refused, with the reason" with scenarios {
  (arguments, reason) = each(
    ("--book 4 -s 7 -d 1-3", "can't get easier, so --differences"),
    ("--book 4 -n 40-12", "can't get easier, so --figures"),
    ("-s 7 -n 12-40", "--figures needs --book"),
    ("-s 7 -n 40-40", "--figures needs --book"),
    ("-s 7 -d 3-1", "--differences needs --book"),
    ("--book 2 -s 7 --key", "leave out --key"),
    ("--book 2 --key", "leave out --key"),
    ("--book 2 -s 1000000000", "at most 999999999"),
    ("--book 2 -s 18446744073709551615", "at most 999999999"),
    ("--book 1", "2 to 99"),
    ("--book 100", "2 to 99"),
    ("--book 2-5", "--book has to be an integer"),
    ("--book 2 -n 11-40", "12 to 120"),
    ("--book 2 -n 40-121", "12 to 120"),
    ("--book 2 -d 6-1", "1 to 5"),
    ("--book 2 -d 5-0", "1 to 5"),
    ("--book 2 -d -1", "1 to 5"),
    ("--book 2 -n 12-", "joined by a dash"),
    ("--book 2 -n 12--40", "joined by a dash"),
    ("--book 2 -n 12-+40", "joined by a dash"),
    ("--book 2 -n 12-20-40", "joined by a dash"),
    ("--book 2 -n 12..40", "joined by a dash"),
    ("--book 2 -n 12-99999999999999999999", "joined by a dash"),
  )
  out = each("", " -o out")
  with_tool(() => expect_refusal(arguments + out, reason))
}

test "the help and the refusals spell out the limits that the program really has" with scenarios {
  figures = "{puzzles.min_figures} to {puzzles.max_figures}"
  differences = "{puzzles.min_differences} to {puzzles.max_differences}"
  (seed, on_a5) = (books.max_seed, Paper.a5.max_figures)
  with_tool(() => {
    help = run_command("--help").stdout.replace("\n", " ")
    expect help.contains("({figures}) ({puzzles.default_figures} by default)")
    expect help.contains("({differences}) ({puzzles.default_differences} by default)")
    expect help.contains("the seed is at most {seed}.") and help.contains("at most {on_a5} figures")

    expect_refusal("-n {puzzles.max_figures + 1}", "must be {figures} (see --help)")
    expect_refusal("-d {puzzles.max_differences + 1}", "must be {differences} (see --help)")
    expect_refusal("--book 2 -s {seed + 1}", "must be at most {seed} (see --help)")
    expect_refusal("-n {on_a5 + 1} --paper a5", "must be at most {on_a5},")
  })
}

test "the help shows how to ask for a book" with scenarios {
  with_tool(() => {
    expect run_command("--help").stdout.contains("--book 5 -s 7 -n 12-40 -d 3-1")
  })
}

// Returns each of a book's files, in the order that they're listed.
fn files_for(plan: Plan, folder: Str, paper: Paper = :a4) -> List<(Text, Text)> {
  book = make_book(plan)
  pages = List.filled_by(plan.size, at => {
    ("{folder}/puzzle-{(at + 1).zero_pad(2)}.svg", book_page(book, at + 1, paper))
  })

  pages + List.filled_by((plan.size + 2) / 3, at => {
    ("{folder}/solutions-{(at + 1).zero_pad(2)}.svg", solutions_sheet(book, at + 1, paper))
  })
}

// Expects a run to save just this book, and to leave every other file alone.
fn expect_book(arguments: Str, plan: Plan, folder: Str, paper: Paper = :a4) {
  files = files_for(plan, folder, paper)
  var expected = saved_files()
  for (name, svg) in files { expected[name] = copy svg.bytes }
  expect_lines(arguments, files.map(file => file.0[..]))
  expect saved_files() == expected
}

test "--out saves a book in a folder of its own, and prints its pages and then its solutions"
    with scenarios {
  with_tool(() => {
    expect run_command("-s 7 -n 12 -o out").exit_code == 0
    expect_book(
      "--book 4 -s 7 -n 12-40 -d 3-1 -o out",
      Plan { seed: 7, size: 4, figures: (12, 40), differences: (3, 1) },
      "out/twins-7-book4-n12-40-d3-1",
    )
    expect_book(
      "--book 3 -s 7 -n 40-40 -d 2-2 -b -o out",
      Plan { seed: 7, size: 3, differences: (2, 2), mode: :black_and_white },
      "out/twins-7-book3-d2-b",
    )
    expect_book("--book 2 -s 7 -o out", Plan { seed: 7, size: 2 }, "out/twins-7-book2")
    expect_book(
      "--book 2 -s 7 -n 40-41 -d 1-1 -o out",
      Plan { seed: 7, size: 2, figures: (40, 41) },
      "out/twins-7-book2-n40-41",
    )
    expect_book(
      "--book 2 -s 999999999 -n 120 -d 5 -b -o out",
      Plan {
        seed: 999999999,
        size: 2,
        figures: (120, 120),
        differences: (5, 5),
        mode: :black_and_white,
      },
      "out/twins-999999999-book2-n120-d5-b",
    )
  })
}

test "a book's page and its answer give the options for that page's key" with scenarios {
  with_tool(() => {
    expect run_command("--book 3 -s 7 -o out").exit_code == 0
    for name in ["puzzle-02.svg", "solutions-01.svg"] {
      expect read_file("out/twins-7-book3/{name}")?.contains(">-s 702 -n 40 -d 1<") == true
    }

    expect run_command("-s 702 -n 40 -d 1 --key").stdout.contains(">The twins are 8 and 11.<")
  })
}

fn book_options_for(plan: Plan) -> Text {
  figures = "-n {plan.figures.0}-{plan.figures.1}"
  differences = "-d {plan.differences.0}-{plan.differences.1}"
  mode = if plan.mode is :black_and_white { " -b" } else { "" }
  "--book {plan.size} -s {plan.seed} {figures} {differences}{mode}"
}

// Returns the one line among these marks that reads as a command's options.
fn options_in(marks: [Mark]) -> Text {
  found = words_in(marks).filter(line => line.starts_with("-"))
  expect found.size == 1
  found[0]
}

test "whoever has just a book's page, or its answer, can make that page's own key" (last: Recipe)
    with scenarios {
  set_time_limit(120s)
  book = book_options_for(books.plan_up_to(last, size: 4))
  with_tool(() => {
    listed = run_command(book).stdout.lines().map(line => between(line, ": ", ","))
    saved = run_command("{book} -o out").stdout
      .lines()
      .map(path => read_file(path) else panic("it wasn't saved"))

    answers = saved[4..].flat_map(sheet => answers_on(sheet))
    for at, page in saved[..4] {
      options = options_in(marks_on(page))
      expect options_in(answers[at]) == options and listed[at] == options
      expect figures_on(run_command(options).stdout) == figures_on(page)

      twins = twins_on(page)
      key = run_command("{options} --key").stdout
      expect key.contains(">The twins are {twins[0]} and {twins[1]}.<")
    }
  })
}

pub const small_book = Plan { seed: 7, size: 4, figures: (12, 12) }
const small_book_command = "--book 4 -s 7 -n 12 -o out"
const small_book_folder = "out/twins-7-book4-n12"

test "saving a book again replaces its own files, and no others" with scenarios {
  with_tool(() => {
    for name in ["puzzle-02.svg", "solutions-02.svg", "puzzle-05.svg", "cover.svg"] {
      write_file("{small_book_folder}/{name}", "earlier")
    }

    for _ in 0..2 {
      expect_book(small_book_command, small_book, small_book_folder)
    }
  })
}

test "books with no seed only get new folders, even at once" with scenarios {
  scenarios.run(unlucky_main, autostart: false, () => {
    write_file("out/twins-0-book2-n12/cover.svg", "earlier")
    write_file("out/twins-2-book2-n12", "earlier")
    var expected = saved_files()
    for seed in [1, 3] {
      plan = Plan { seed, size: 2, figures: (12, 12) }
      for (name, svg) in files_for(plan, "out/twins-{seed}-book2-n12") {
        expected[name] = copy svg.bytes
      }
    }

    runs = tasks.map_index(2, _ => run_command("--book 2 -n 12 -o out"))
    expect runs.all(run => run.exit_code == 0) and saved_files() == expected
  })
}

// Stands for a book that an earlier release saved under the same name, with other crowds.
pub fn stale_files() -> List<(Text, Text)> {
  files_for(small_book, small_book_folder).map(((name, _)) => (name, "an earlier {name}"))
}

// Expects each page that's there to have the solutions that were made with it.
fn expect_every_page_answered() {
  editions = [files_for(small_book, small_book_folder), stale_files()]
  for at in 0..small_book.size {
    page = read_file(editions[0][at].0) else continue
    edition = editions.first_where(files => files[at].1 == page) else panic("a page is damaged")
    (name, solutions) = edition[small_book.size + at / 3]
    expect read_file(name) == solutions
  }
}

test "whatever fails while a book is saved, no page lacks its answer, and a second run ends it"
    with scenarios {
  set_time_limit(120s)
  was_saved_before = each(false, true)
  with_tool(() => {
    if was_saved_before {
      for (name, svg) in stale_files() { write_file(name, svg) }
    }

    simulate(() => { _ = run_command(small_book_command) })
    expect_every_page_answered()
    expect run_command(small_book_command).exit_code == 0
    for (name, svg) in files_for(small_book, small_book_folder) { expect read_file(name) == svg }
  })
}

// Leaves an earlier save, whose pages have since been edited by hand. Expects a second save to keep
// the key and every page, whatever fails in it. The files come with their pages first.
fn expect_repeat_keeps(command: Str, files: [(Text, Text)]) {
  (pages, (key_path, key)) = (files[..files.size - 1], files[files.size - 1])
  for (path, svg) in pages { write_file(path, "{svg}<!-- edited -->") }
  write_file(key_path, key)

  outcome = simulate(() => run_command(command))
  expect read_file(key_path) == key
  for (path, svg) in pages {
    page = read_file(path) else panic("a page was lost")
    expect page == svg or (page == "{svg}<!-- edited -->" and outcome.exit_code != 0)
  }
}

test "whatever fails while a puzzle is saved again, its page stays, old or new" with scenarios {
  set_time_limit(120s)
  recipe = Recipe { seed: 3, size: 12 }
  with_tool(() => expect_repeat_keeps("-s 3 -n 12 -o k", [
    ("k/twins-3-n12.svg", page_for(recipe)),
    ("k/twins-3-n12-key.svg", key_for(recipe)),
  ]))
}

test "whatever fails while a book is saved again, an unchanged solutions sheet keeps its pages"
    with scenarios {
  set_time_limit(120s)
  files = files_for(small_book, small_book_folder)
  unchanged = if each(true, false) { files[..3] + [files[4]] } else { [files[3], files[5]] }
  with_tool(() => {
    for (name, svg) in stale_files() { write_file(name, svg) }
    expect_repeat_keeps(small_book_command, unchanged)
  })
}

test "a book that runs out of room keeps every page that it had, each with its answer"
    with scenarios {
  set_time_limit(120s)
  sizes = files_for(small_book, small_book_folder).map(file => file.1.size)
  room = each(0, sizes[0], sizes[..3].sum(), sizes[..3].sum() + sizes[4] + 1000)
  with_tool(() => {
    for (name, svg) in stale_files() { write_file(name, svg) }
    main_host().edit_disk((edit disk) => { disk.free_bytes = room })
    refusal = run_command(small_book_command)
    expect refusal.exit_code == 3 and refusal.stdout == ""
    expect stale_files().all(file => read_file(file.0) is not none)
    expect_every_page_answered()
  })
}

test "two runs that save books at once don't mix their pages and solutions" with scenarios {
  set_time_limit(120s)
  second = each("--book 2 -s 7 -n 12 -o out", "--book 2 -s 7 -n 12 -b -o out")
  with_tool(() => scenarios.check_concurrent("--book 2 -s 7 -n 12 -o out", second))
}

test "--paper chooses a page's or a key's paper, in lower or upper case" with scenarios {
  sheet = each("-s 5", "-s 5 --key", "-s 5 -n 66 -d 2 -b")
  with_tool(() => {
    usual = run_command(sheet).stdout
    for (paper, svg) in [("a4", usual), ("a5", reduced_to_a5(usual))] {
      expect run_command("{sheet} --paper {paper}") == CommandResult { stdout: svg }
      expect run_command("{sheet} --paper {paper.upper_ascii()}") == CommandResult { stdout: svg }
    }
  })
}

test "a name gets -a5 after the other options, and neither paper replaces the other"
    with scenarios {
  with_tool(() => {
    expect_save("-s 5 --paper a5", "twins-5-a5")
    expect_save("-s 5 --paper a4", "twins-5")
    expect_save("-s 5 -n 15 -d 3 -b", "twins-5-n15-d3-b")
    expect_save("--paper A5 -s 5 -n 15 -d 3 -b", "twins-5-n15-d3-b-a5")
  })
}

test "a book's folder gets -a5, and neither paper replaces the other" with scenarios {
  with_tool(() => {
    expect_book(
      "--book 4 -s 7 -n 12-40 -d 3-1 --paper a5 -o out",
      Plan { seed: 7, size: 4, figures: (12, 40), differences: (3, 1) },
      "out/twins-7-book4-n12-40-d3-1-a5",
      :a5,
    )

    plan = Plan { seed: 7, size: 2, mode: :black_and_white }
    expect_book("--book 2 -s 7 -b -o out", plan, "out/twins-7-book2-b")
    expect_book("--book 2 -s 7 -b --paper a5 -o out", plan, "out/twins-7-book2-b-a5", :a5)
    expect_book("--book 2 -s 7 -b --paper a4 -o out", plan, "out/twins-7-book2-b")
  })
}

test "a book's contents are the same on either paper" with scenarios {
  book = each("--book 5 -s 7 -n 12-40 -d 3-1", "--book 2 -s 7 -n 12-120 -b")
  with_tool(() => {
    expect run_command("{book} --paper a5") == CommandResult { stdout: run_command(book).stdout }
  })
}

test "with no seed, a save picks one whose names for that paper are free" with scenarios {
  scenarios.run(unlucky_main, autostart: false, () => {
    taken = [
      "twins-0-n12-a5.svg",
      "twins-1-n12-a5-key.svg",
      "twins-2-n12.svg",
      "twins-0-book2-n12-a5/cover.svg",
      "twins-1-book2-n12/cover.svg",
    ]

    for name in taken { write_file("out/{name}", "earlier") }
    for (arguments, first_name) in [
      ("-n 12 --paper a5", "twins-2-n12-a5.svg"),
      ("-n 12", "twins-0-n12.svg"),
      ("--book 2 -n 12 --paper a5", "twins-1-book2-n12-a5/puzzle-01.svg"),
      ("--book 2 -n 12", "twins-0-book2-n12/puzzle-01.svg"),
    ] {
      expect run_command("{arguments} -o out").stdout.starts_with("out/{first_name}\n")
    }

    expect taken.all(name => read_file("out/{name}") == "earlier")
  })
}

test "runs that save on both papers at once each keep their own files" with scenarios {
  options = each("-s 7 -n 12", "--book 2 -s 7 -n 12")
  with_tool(() => {
    runs = tasks.map(["a4", "a5"], paper => run_command("{options} --paper {paper} -o out"))
    (large, small) = (runs[0].stdout.lines(), runs[1].stdout.lines())
    expect large.size >= 2 and small.size == large.size
    for at, name in large {
      expect read_file(small[at]) == reduced_to_a5(read_file(name) else panic("it wasn't saved"))
    }
  })
}

test "any other paper is refused, with the names of the two" with scenarios {
  paper = each("--paper letter", "--paper a3", "--paper a55", "--paper 5", "--paper=")
  job = each("", " --key", " -o book", " --book 2", " --book 2 -o book")
  with_tool(() => expect_refusal("-s 5 {paper}{job}", "a4 or a5"))
}

test "on A5 too, a range needs --book" with scenarios {
  with_tool(() => expect_refusal("-s 5 -n 40-40 --paper a5", "--figures needs --book"))
}

test "an A5 page of more than 66 figures is refused, alone or in a book" with scenarios {
  pages = each(
    "-n 67",
    "-n 120 -d 5 -b",
    "-n 67 -o out",
    "--book 2 -n 67 -o out",
    "--book 5 -n 12-67 -o out",
  )
  with_tool(() => expect_refusal("-s 5 {pages} --paper a5", "at most {Paper.a5.max_figures},"))
}

test "A5 takes a book of up to 66 figures, and the key of any crowd" with scenarios {
  with_tool(() => {
    plan = Plan { seed: 7, size: 2, figures: (12, 66) }
    expect_book(
      "--book 2 -s 7 -n 12-66 --paper a5 -o out",
      plan,
      "out/twins-7-book2-n12-66-a5",
      :a5,
    )
    expect run_command("-s 7 -n 120 --key --paper a5")
      == CommandResult { stdout: reduced_to_a5(key_for(Recipe { seed: 7, size: 120 })) }
  })
}

test "the help explains the papers" with scenarios {
  with_tool(() => {
    help = run_command("--help").stdout
    expect help.contains("--paper SIZE") and help.contains("a4 or a5")
    expect help.contains("at most {Paper.a5.max_figures} figures")
  })
}
