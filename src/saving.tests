import file_details
import system { FakeDisk }
import tasks
import server/scenarios { main_host, read_file, run_command, write_file }
import ./books { Plan }
import ./main { with_tool, with_unlucky_tool }
import ./puzzles { Recipe }
import ./reading { between, reduced_to_a5 }
import ./running { expect_book, expect_save, files_for, key_for, page_for, saved_files }

const small_book = Plan { seed: 7, size: 4, figures: (12, 12) }
const small_book_command = "--book 4 -s 7 -n 12 -o out"
const small_book_folder = "out/twins-7-book4-n12"

// Stands for a book that an earlier release saved under the same name, with other crowds.
fn stale_files() -> List<(Text, Text)> {
  files_for(small_book, small_book_folder).map(((name, _)) => (name, "an earlier {name}"))
}

// A name used to give only the seed, so the names for `-s 7` may hold another puzzle.
fn write_pair_with_old_names() {
  write_file("book/twins-7.svg", page_for(Recipe { seed: 7, size: 12 }))
  write_file("book/twins-7-key.svg", key_for(Recipe { seed: 7, size: 12 }))
}

// What a save writes and replaces.

test "--out replaces the two files that have its names, whatever is in them" with scenarios {
  with_tool(() => {
    write_pair_with_old_names()
    expect_save("-s 7 -n 12", "twins-7-n12")
    expect_save("-s 7", "twins-7")
  })
}

test "saving a book again replaces its own files, and no others" with scenarios {
  with_tool(() => {
    for name in ["puzzle-02.svg", "solutions-02.svg", "puzzle-05.svg", "cover.svg"] {
      write_file("{small_book_folder}/{name}", "earlier")
    }

    for _ in 0..2 {
      expect_book(small_book_command, small_book, small_book_folder)
    }
  })
}

test "A5 takes a book of up to 66 figures" with scenarios {
  with_tool(() => {
    plan = Plan { seed: 7, size: 2, figures: (12, 66) }
    expect_book(
      "--book 2 -s 7 -n 12-66 --paper a5 -o out",
      plan,
      "out/twins-7-book2-n12-66-a5",
      :a5,
    )
  })
}

// Picking a seed.

test "a random seed doesn't replace a page that has it already" with scenarios {
  with_tool(() => {
    expect run_command("-s 7 -n 12 --out book").exit_code == 0
    Random.below.answer_next(7)
    expect run_command("-n 12 --out book").stdout
      == "book/twins-8-n12.svg\nbook/twins-8-n12-key.svg\n"
    expect read_file("book/twins-7-n12.svg") == page_for(Recipe { seed: 7, size: 12 })
  })
}

test "runs with no seed only add pages, even at once and whatever is in the folder" (
  is_taken: [Bool; 6],
) with scenarios {
  names = [0, 1, 2].flat_map(seed => ["book/twins-{seed}-n12.svg", "book/twins-{seed}-n12-key.svg"])
  with_unlucky_tool(() => {
    for at, name in names {
      if is_taken[at] { write_file(name, "earlier") }
    }

    sizes = [12, 12, 13]
    runs = tasks.map(sizes, size => run_command("-n {size} --out book"))
    expect runs[0].stdout != runs[1].stdout
    for at, size in sizes {
      [page, key] = runs[at].stdout.lines() else panic("two names weren't printed")
      seed = between(page, "twins-", "-n").to_u64() else panic("the name has no seed")
      expect read_file(page) == page_for(Recipe { seed, size })
      expect read_file(key) == key_for(Recipe { seed, size })
    }

    for at, name in names {
      if is_taken[at] { expect read_file(name) == "earlier" }
    }
  })
}

test "books with no seed only get new folders, even at once" with scenarios {
  with_unlucky_tool(() => {
    write_file("out/twins-0-book2-n12/cover.svg", "earlier")
    write_file("out/twins-2-book2-n12", "earlier")
    var expected = saved_files()
    for seed in [1, 3] {
      plan = Plan { seed, size: 2, figures: (12, 12) }
      for (name, svg) in files_for(plan, "out/twins-{seed}-book2-n12") {
        expected[name] = copy svg.bytes
      }
    }

    runs = tasks.map_index(2, _ => run_command("--book 2 -n 12 -o out"))
    expect runs.all(run => run.exit_code == 0) and saved_files() == expected
  })
}

test "with no seed, a save picks one whose names for that paper are free" with scenarios {
  with_unlucky_tool(() => {
    taken = [
      "twins-0-n12-a5.svg",
      "twins-1-n12-a5-key.svg",
      "twins-2-n12.svg",
      "twins-0-book2-n12-a5/cover.svg",
      "twins-1-book2-n12/cover.svg",
    ]

    for name in taken { write_file("out/{name}", "earlier") }
    for (arguments, first_name) in [
      ("-n 12 --paper a5", "twins-2-n12-a5.svg"),
      ("-n 12", "twins-0-n12.svg"),
      ("--book 2 -n 12 --paper a5", "twins-1-book2-n12-a5/puzzle-01.svg"),
      ("--book 2 -n 12", "twins-0-book2-n12/puzzle-01.svg"),
    ] {
      expect run_command("{arguments} -o out").stdout.starts_with("out/{first_name}\n")
    }

    expect taken.all(name => read_file("out/{name}") == "earlier")
  })
}

// Several runs at once.

fn options_for(recipe: Recipe) -> Text {
  mode = if recipe.mode is :black_and_white { " -b" } else { "" }
  "-s {recipe.seed} -n {recipe.size} -d {recipe.differences}{mode}"
}

test "a folder keeps every puzzle that's saved in it, even at once" (a: Recipe, b: Recipe)
    with scenarios {
  set_time_limit(120s)
  recipes = [
    a,
    Recipe { ..a, seed: b.seed },
    Recipe { ..a, size: b.size },
    Recipe { ..a, differences: b.differences },
    Recipe { ..a, mode: b.mode },
  ]

  with_tool(() => {
    runs = tasks.map(recipes, recipe => run_command("{options_for(recipe)} --out book"))
    for at, recipe in recipes {
      [page, key] = runs[at].stdout.lines() else panic("two names weren't printed")
      puzzle = casting.make_puzzle(recipe)
      expect read_file(page) == puzzle_page(puzzle, :a4)
      expect read_file(key) == key_page(puzzle, :a4)
    }
  })
}

test "two runs that save the same seed at once don't mix their pages and keys" with scenarios {
  second = each("-s 7 -n 12 --out book", "-s 7 -n 12 -b --out book")
  with_tool(() => scenarios.check_concurrent("-s 7 -n 12 --out book", second))
}

test "two runs that save books at once don't mix their pages and solutions" with scenarios {
  set_time_limit(120s)
  second = each("--book 2 -s 7 -n 12 -o out", "--book 2 -s 7 -n 12 -b -o out")
  with_tool(() => scenarios.check_concurrent("--book 2 -s 7 -n 12 -o out", second))
}

test "runs that save on both papers at once each keep their own files" with scenarios {
  options = each("-s 7 -n 12", "--book 2 -s 7 -n 12")
  with_tool(() => {
    runs = tasks.map(["a4", "a5"], paper => run_command("{options} --paper {paper} -o out"))
    (large, small) = (runs[0].stdout.lines(), runs[1].stdout.lines())
    expect large.size >= 2 and small.size == large.size
    for at, name in large {
      expect read_file(small[at]) == reduced_to_a5(read_file(name) else panic("it wasn't saved"))
    }
  })
}

// A puzzle's save that fails.

test "a folder that can't be made is reported, and nothing is saved" with scenarios {
  arguments = each("-n 12 --out taken", "-s 1 -o taken")
  with_tool(() => {
    before = saved_files()
    refusal = run_command(arguments)
    expect refusal.exit_code == 3 and refusal.stdout == "" and refusal.stderr.contains("taken")
    expect read_file("taken") == "a" and saved_files() == before
  })
}

test "a full disk doesn't cost the page that was saved before" with scenarios {
  with_tool(() => {
    write_pair_with_old_names()
    main_host().edit_disk((edit disk) => { disk.free_bytes = 0 })
    expect run_command("-s 7 --out book").exit_code == 3
    expect read_file("book/twins-7.svg") == page_for(Recipe { seed: 7, size: 12 })
    expect read_file("book/twins-7-key.svg") == key_for(Recipe { seed: 7, size: 12 })
  })
}

type Obstacle = free_bytes(Int) | read_only(Text) | folder(Text) | link(Text)

test "a save that's refused, for either file or for want of room, changes nothing"
    with Fs, Disk, FileInfo, FileControl = FakeDisk.new() {
  recipe = Recipe { seed: 7, size: 12 }
  (page, key) = (page_for(recipe), key_for(recipe))
  names: List<Text> = ["twins-7-n12.svg", "twins-7-n12-key.svg"]
  rooms = [0, 1, page.size, key.size, page.size + key.size - 1]
  obstacles = rooms.map(room => Obstacle.free_bytes(room))
    + names.flat_map(name => [Obstacle.read_only(name), :folder(name), :link(name)])

  for name in names { Fs.files["book/{name}"] = copy "an earlier {name}".bytes }
  match each(obstacles) {
    :free_bytes(room) => Fs.free_bytes = room
    :read_only(name) => file_details.chmod("book/{name}", 0o444)
    :folder(name) => {
      io.remove("book/{name}")
      io.make_folders("book/{name}/inside")
    }
    :link(name) => {
      io.rename("book/{name}", "book/moved.svg")
      file_details.make_symlink("moved.svg", "book/{name}")
    }
  }

  before = copy Fs.files
  expect save_puzzle(make_puzzle(recipe), :a4, io.Folder.open_to_edit("book")) fails io.Error { .. }

  expect Fs.files == before
}

test "whatever fails while saving, a page always has its own key" with scenarios {
  with_tool(() => {
    write_pair_with_old_names()
    simulate(() => { _ = run_command("-s 7 --out book") })
    page = read_file("book/twins-7.svg") else return
    key = read_file("book/twins-7-key.svg") else panic("the page has no key")
    expect between(key, ">Puzzle ", "<") == between(page, ">Puzzle ", "<")
    expect page.ends_with("</svg>\n") and key.ends_with("</svg>\n")
  })
}

// A book's save that fails.

// Expects each page that's there to have the solutions that were made with it.
fn expect_every_page_answered() {
  editions = [files_for(small_book, small_book_folder), stale_files()]
  for at in 0..small_book.size {
    page = read_file(editions[0][at].0) else continue
    edition = editions.first_where(files => files[at].1 == page) else panic("a page is damaged")
    (name, solutions) = edition[small_book.size + at / 3]
    expect read_file(name) == solutions
  }
}

test "whatever fails while a book is saved, no page lacks its answer, and a second run ends it"
    with scenarios {
  set_time_limit(120s)
  was_saved_before = each(false, true)
  with_tool(() => {
    if was_saved_before {
      for (name, svg) in stale_files() { write_file(name, svg) }
    }

    simulate(() => { _ = run_command(small_book_command) })
    expect_every_page_answered()
    expect run_command(small_book_command).exit_code == 0
    for (name, svg) in files_for(small_book, small_book_folder) { expect read_file(name) == svg }
  })
}

test "a book that runs out of room keeps every page that it had, each with its answer"
    with scenarios {
  set_time_limit(120s)
  sizes = files_for(small_book, small_book_folder).map(file => file.1.size)
  room = each(0, sizes[0], sizes[..3].sum(), sizes[..3].sum() + sizes[4] + 1000)
  with_tool(() => {
    for (name, svg) in stale_files() { write_file(name, svg) }
    main_host().edit_disk((edit disk) => { disk.free_bytes = room })
    refusal = run_command(small_book_command)
    expect refusal.exit_code == 3 and refusal.stdout == ""
    expect stale_files().all(file => read_file(file.0) is not none)
    expect_every_page_answered()
  })
}

test "a book's file that's read-only, or is a link, isn't replaced"
    with Fs, Disk, FileInfo, FileControl = FakeDisk.new() {
  name = each("puzzle-01.svg", "puzzle-03.svg", "solutions-01.svg")
  for (path, svg) in stale_files() { Fs.files[path] = copy svg.bytes }
  if each(false, true) {
    file_details.chmod("out/twins-7-book4-n12/{name}", 0o444)
  } else {
    io.remove("out/twins-7-book4-n12/{name}")
    file_details.make_symlink("puzzle-04.svg", "out/twins-7-book4-n12/{name}")
  }

  before = copy Fs.files
  folder = io.Folder.open_to_edit("out")
  expect save_book(make_book(small_book), :a4, folder) fails io.Error { .. }
  expect Fs.files == before
}

test "a book isn't saved through a link to another book's folder"
    with Fs, Disk, FileInfo, FileControl = FakeDisk.new() {
  Fs.files["out/twins-8-book2/puzzle-01.svg"] = copy "another book's page".bytes
  file_details.make_symlink("twins-8-book2", "out/twins-7-book2")
  before = copy Fs.files
  options = Options { seed: 7, black_and_white: false, out: none, key: false, book: 2 }
  expect save_and_list(options, "out") fails io.Error { .. }
  expect Fs.files == before
}

// A repeated save that fails.

test "saving a puzzle again keeps its page, on a disk that only fails at a sync" with scenarios {
  good_syncs = each(0..=8)
  with_tool(() => {
    expect run_command("-s 3 -n 12 -o k").exit_code == 0
    before = saved_files()
    main_host().edit_disk((edit disk) => { disk.syncs_before_failure = good_syncs })
    again = run_command("-s 3 -n 12 -o k")
    if good_syncs == 0 { expect again.exit_code == 3 }
    if good_syncs == 8 { expect again.exit_code == 0 }  // So no sync was left out.
    expect saved_files() == before
  })
}

// Leaves an earlier save, whose pages have since been edited by hand. Expects a second save to keep
// the key and every page, whatever fails in it. The files come with their pages first.
fn expect_repeat_keeps(command: Str, files: [(Text, Text)]) {
  (pages, (key_path, key)) = (files[..files.size - 1], files[files.size - 1])
  for (path, svg) in pages { write_file(path, "{svg}<!-- edited -->") }
  write_file(key_path, key)

  outcome = simulate(() => run_command(command))
  expect read_file(key_path) == key
  for (path, svg) in pages {
    page = read_file(path) else panic("a page was lost")
    expect page == svg or (page == "{svg}<!-- edited -->" and outcome.exit_code != 0)
  }
}

test "whatever fails while a puzzle is saved again, its page stays, old or new" with scenarios {
  set_time_limit(120s)
  recipe = Recipe { seed: 3, size: 12 }
  with_tool(() => expect_repeat_keeps("-s 3 -n 12 -o k", [
    ("k/twins-3-n12.svg", page_for(recipe)),
    ("k/twins-3-n12-key.svg", key_for(recipe)),
  ]))
}

test "whatever fails while a book is saved again, an unchanged solutions sheet keeps its pages"
    with scenarios {
  set_time_limit(120s)
  files = files_for(small_book, small_book_folder)
  unchanged = if each(true, false) { files[..3] + [files[4]] } else { [files[3], files[5]] }
  with_tool(() => {
    for (name, svg) in stale_files() { write_file(name, svg) }
    expect_repeat_keeps(small_book_command, unchanged)
  })
}
