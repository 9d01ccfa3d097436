// Runs the real main on a simulated machine, and tests what it prints. The tests of command_line,
// contents, file_names and saving run it in the same way.
import server/scenarios { CommandResult, read_file, run_command }
import ./books { Plan }
import ./puzzles { Recipe }
import ./reading { answers_on, between, figures_on, reduced_to_a5, twins_on, words_in }
import ./running { key_for, page_for }
import ./viewer { Mark, marks_on }

pub fn with_tool(scene: fn()) {
  scenarios.run(main, autostart: false, files: [("taken", "a")], scene)
}

// Here, every run that picks a seed starts from 0.
pub fn with_unlucky_tool(scene: fn()) { scenarios.run(unlucky_main, autostart: false, scene) }

fn unlucky_main() -> u8 {
  with Random = LoadedDie {} { main() }
}

// Draws the same number every time.
type LoadedDie {}

LoadedDie is Random {
  fn below(self, _n: Int) -> Int { 0 }

  fn bytes(self, n: Int) -> List<u8> { Random.bytes(n) }
}

test "the options choose the page" with scenarios {
  with_tool(() => {
    usual = Recipe { seed: 7, size: 40, differences: 1, mode: :color }
    expect run_command("--seed 7") == CommandResult { stdout: page_for(usual) }

    small = Recipe { seed: 8, size: 15, differences: 3, mode: :black_and_white }
    expect run_command("-s 8 -n 15 -d 3 -b") == CommandResult { stdout: page_for(small) }
  })
}

test "the number on a random page makes that page again" with scenarios {
  with_tool(() => {
    page = run_command("-n 12").stdout
    expect run_command("-n 12 --seed {between(page, ">Puzzle ", " ")}").stdout == page
  })
}

test "--key prints the key of a page that's named by its seed" with scenarios {
  with_tool(() => {
    expect run_command("--seed 7 --key") == CommandResult { stdout: key_for(Recipe { seed: 7 }) }
  })
}

test "--paper chooses a page's or a key's paper, in lower or upper case" with scenarios {
  sheet = each("-s 5", "-s 5 --key", "-s 5 -n 66 -d 2 -b")
  with_tool(() => {
    usual = run_command(sheet).stdout
    for (paper, svg) in [("a4", usual), ("a5", reduced_to_a5(usual))] {
      expect run_command("{sheet} --paper {paper}") == CommandResult { stdout: svg }
      expect run_command("{sheet} --paper {paper.upper_ascii()}") == CommandResult { stdout: svg }
    }
  })
}

test "A5 takes the key of any crowd" with scenarios {
  with_tool(() => {
    expect run_command("-s 7 -n 120 --key --paper a5")
      == CommandResult { stdout: reduced_to_a5(key_for(Recipe { seed: 7, size: 120 })) }
  })
}

test "a book's page and its answer give the options for that page's key" with scenarios {
  with_tool(() => {
    expect run_command("--book 3 -s 7 -o out").exit_code == 0
    for name in ["puzzle-02.svg", "solutions-01.svg"] {
      expect read_file("out/twins-7-book3/{name}")?.contains(">-s 702 -n 40 -d 1<") == true
    }

    expect run_command("-s 702 -n 40 -d 1 --key").stdout.contains(">The twins are 8 and 11.<")
  })
}

fn book_options_for(plan: Plan) -> Text {
  figures = "-n {plan.figures.0}-{plan.figures.1}"
  differences = "-d {plan.differences.0}-{plan.differences.1}"
  mode = if plan.mode is :black_and_white { " -b" } else { "" }
  "--book {plan.size} -s {plan.seed} {figures} {differences}{mode}"
}

// Returns the one line among these marks that reads as a command's options.
fn options_in(marks: [Mark]) -> Text {
  found = words_in(marks).filter(line => line.starts_with("-"))
  expect found.size == 1
  found[0]
}

test "whoever has just a book's page, or its answer, can make that page's own key" (last: Recipe)
    with scenarios {
  set_time_limit(120s)
  book = book_options_for(books.plan_up_to(last, size: 4))
  with_tool(() => {
    listed = run_command(book).stdout.lines().map(line => between(line, ": ", ","))
    saved = run_command("{book} -o out").stdout
      .lines()
      .map(path => read_file(path) else panic("it wasn't saved"))

    answers = saved[4..].flat_map(sheet => answers_on(sheet))
    for at, page in saved[..4] {
      options = options_in(marks_on(page))
      expect options_in(answers[at]) == options and listed[at] == options
      expect figures_on(run_command(options).stdout) == figures_on(page)

      twins = twins_on(page)
      key = run_command("{options} --key").stdout
      expect key.contains(">The twins are {twins[0]} and {twins[1]}.<")
    }
  })
}
