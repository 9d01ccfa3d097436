// These tests run the real main on a simulated machine.
import server/scenarios { CommandResult, run_command }
import ./reading { between }

fn with_tool(scene: fn()) {
  scenarios.run(main, autostart: false, files: [("taken", "a")], scene)
}

fn page_for(recipe: Recipe) -> Text { sheets.puzzle_page(casting.make_puzzle(recipe)) }

test "the options choose the page" with scenarios {
  with_tool(() => {
    usual = Recipe { seed: 7, size: 40, differences: 1, mode: :color }
    expect run_command("--seed 7") == CommandResult { stdout: page_for(usual) }

    small = Recipe { seed: 8, size: 15, differences: 3, mode: :black_and_white }
    expect run_command("-s 8 -n 15 -d 3 -b") == CommandResult { stdout: page_for(small) }
  })
}

test "the number on a random page makes that page again" with scenarios {
  with_tool(() => {
    page = run_command("-n 12").stdout
    expect run_command("-n 12 --seed {between(page, ">Puzzle ", " ")}").stdout == page
  })
}

test "a number that's out of range is refused" with scenarios {
  arguments = each(
    "--figures 11",
    "--figures 121",
    "--differences 0",
    "--differences 6",
    "--seed -1",
    "--seed many",
  )
  with_tool(() => {
    refusal = run_command(arguments)
    expect refusal.exit_code == 2 and refusal.stdout == ""
    expect refusal.stderr.contains(arguments.cut(' ').0)
  })
}
