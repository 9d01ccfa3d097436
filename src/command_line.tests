import server/scenarios { run_command }
import ./main { with_tool }
import ./running { saved_files }

fn expect_refusal(arguments: Str, reason: Str) {
  before = saved_files()
  refusal = run_command(arguments)
  expect refusal.exit_code == 2 and refusal.stdout == "" and refusal.stderr.contains(reason)
  expect saved_files() == before
}

test "a number that's out of range is refused" with scenarios {
  arguments = each(
    "--figures 11",
    "--figures 121",
    "--differences 0",
    "--differences 6",
    "--seed -1",
    "--seed many",
  )
  with_tool(() => expect_refusal(arguments, arguments.cut(' ').0))
}

test "--key is refused without a seed, or with --out" with scenarios {
  with_tool(() => {
    expect_refusal("--key", "--key needs the --seed")
    expect_refusal("--seed 7 --key --out book", "leave out --key")
    expect_refusal("-s 7 --key -o out", "leave out --key")
  })
}

test "a wrong book or range is refused, with the reason" with scenarios {
  (arguments, reason) = each(
    ("--book 4 -s 7 -d 1-3", "can't get easier, so --differences"),
    ("--book 4 -n 40-12", "can't get easier, so --figures"),
    ("--book 4 -s 7 -n 40-12", "can't get easier, so --figures"),
    ("-s 7 -n 12-40", "--figures needs --book"),
    ("-s 7 -n 40-40", "--figures needs --book"),
    ("-s 7 -d 3-1", "--differences needs --book"),
    ("--book 2 -s 7 --key", "leave out --key"),
    ("--book 2 --key", "leave out --key"),
    ("--book 2 -s 1000000000", "at most 999999999"),
    ("--book 2 -s 18446744073709551615", "at most 999999999"),
    ("--book 1", "2 to 99"),
    ("--book 100", "2 to 99"),
    ("--book 2-5", "--book has to be an integer"),
    ("--book 2 -n 11-40", "12 to 120"),
    ("--book 2 -n 40-121", "12 to 120"),
    ("--book 2 -d 6-1", "1 to 5"),
    ("--book 2 -d 5-0", "1 to 5"),
    ("--book 2 -d -1", "1 to 5"),
    ("--book 2 -n 12-", "joined by a dash"),
    ("--book 2 -n 12--40", "joined by a dash"),
    ("--book 2 -n 12-+40", "joined by a dash"),
    ("--book 2 -n 12-20-40", "joined by a dash"),
    ("--book 2 -n 12..40", "joined by a dash"),
    ("--book 2 -n 12-99999999999999999999", "joined by a dash"),
  )
  out = each("", " -o out")
  with_tool(() => expect_refusal(arguments + out, reason))
}

test "any other paper is refused, with the names of the two" with scenarios {
  paper = each("--paper letter", "--paper a3", "--paper a55", "--paper 5", "--paper=")
  job = each("", " --key", " -o book", " --book 2", " --book 2 -o book")
  with_tool(() => expect_refusal("-s 5 {paper}{job}", "a4 or a5"))
}

test "on A5 too, a range needs --book" with scenarios {
  with_tool(() => expect_refusal("-s 5 -n 40-40 --paper a5", "--figures needs --book"))
}

test "an A5 page of more than 66 figures is refused, alone or in a book" with scenarios {
  pages = each(
    "-n 67",
    "-n 120 -d 5 -b",
    "-n 67 -o out",
    "--book 2 -n 67 -o out",
    "--book 5 -n 12-67 -o out",
  )
  seed = each(5, 7)
  with_tool(() => expect_refusal("-s {seed} {pages} --paper a5", "at most {Paper.a5.max_figures},"))
}

test "the help shows how to ask for a book" with scenarios {
  with_tool(() => {
    expect run_command("--help").stdout.contains("--book 5 -s 7 -n 12-40 -d 3-1")
  })
}

test "the help explains the papers" with scenarios {
  with_tool(() => {
    help = run_command("--help").stdout
    expect help.contains("--paper SIZE") and help.contains("a4 or a5")
    expect help.contains("at most {Paper.a5.max_figures} figures")
  })
}

test "the help and the refusals spell out the limits that the program really has" with scenarios {
  figures = "{puzzles.min_figures} to {puzzles.max_figures}"
  differences = "{puzzles.min_differences} to {puzzles.max_differences}"
  (seed, on_a5) = (books.max_seed, Paper.a5.max_figures)
  with_tool(() => {
    help = run_command("--help").stdout.replace("\n", " ")
    expect help.contains("({figures}) ({puzzles.default_figures} by default)")
    expect help.contains("({differences}) ({puzzles.default_differences} by default)")
    expect help.contains("the seed is at most {seed}.") and help.contains("at most {on_a5} figures")

    expect_refusal("-n {puzzles.max_figures + 1}", "must be {figures} (see --help)")
    expect_refusal("-d {puzzles.max_differences + 1}", "must be {differences} (see --help)")
    expect_refusal("--book 2 -s {seed + 1}", "must be at most {seed} (see --help)")
    expect_refusal("-n {on_a5 + 1} --paper a5", "must be at most {on_a5},")
  })
}
