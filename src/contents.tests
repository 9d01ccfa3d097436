import server/scenarios { CommandResult, run_command }
import ./main { with_tool }
import ./reading { between }
import ./running { expect_lines, saved_files }

test "--book lists each puzzle's options and twins, and saves nothing" with scenarios {
  with_tool(() => {
    before = saved_files()
    expect_lines("--book 5 -s 7 -n 12-40 -d 3-1", [
      "Puzzle 1: -s 701 -n 12 -d 3, twins 7 and 12",
      "Puzzle 2: -s 702 -n 19 -d 2, twins 2 and 19",
      "Puzzle 3: -s 703 -n 26 -d 2, twins 22 and 26",
      "Puzzle 4: -s 704 -n 33 -d 1, twins 8 and 29",
      "Puzzle 5: -s 705 -n 40 -d 1, twins 8 and 32",
    ])
    expect_lines("--book 3 -s 0 -n 15-20 -d 2 -b", [
      "Puzzle 1: -s 1 -n 15 -d 2 -b, twins 4 and 10",
      "Puzzle 2: -s 2 -n 18 -d 2 -b, twins 2 and 6",
      "Puzzle 3: -s 3 -n 20 -d 2 -b, twins 1 and 11",
    ])
    expect_lines("--book 2 --seed 999999999 --figures 12-120 --differences 5-1", [
      "Puzzle 1: -s 99999999901 -n 12 -d 5, twins 3 and 6",
      "Puzzle 2: -s 99999999902 -n 120 -d 1, twins 30 and 33",
    ])
    expect saved_files() == before
  })
}

test "the contents give the twins' numbers that are in print, in color and in black and white"
    with scenarios {
  with_tool(() => {
    expect_lines("--book 7 -s 7 -n 20", [
      "Puzzle 1: -s 701 -n 20 -d 1, twins 10 and 20",
      "Puzzle 2: -s 702 -n 20 -d 1, twins 2 and 10",
      "Puzzle 3: -s 703 -n 20 -d 1, twins 8 and 15",
      "Puzzle 4: -s 704 -n 20 -d 1, twins 10 and 16",
      "Puzzle 5: -s 705 -n 20 -d 1, twins 1 and 20",
      "Puzzle 6: -s 706 -n 20 -d 1, twins 1 and 8",
      "Puzzle 7: -s 707 -n 20 -d 1, twins 2 and 10",
    ])
    expect_lines("--book 5 -s 7 -n 20 -b", [
      "Puzzle 1: -s 701 -n 20 -d 1 -b, twins 6 and 18",
      "Puzzle 2: -s 702 -n 20 -d 1 -b, twins 9 and 12",
      "Puzzle 3: -s 703 -n 20 -d 1 -b, twins 5 and 20",
      "Puzzle 4: -s 704 -n 20 -d 1 -b, twins 3 and 5",
      "Puzzle 5: -s 705 -n 20 -d 1 -b, twins 9 and 20",
    ])
    expect_lines("--book 12 -s 7 -n 20 -b", [
      "Puzzle 1: -s 701 -n 20 -d 1 -b, twins 6 and 18",
      "Puzzle 2: -s 702 -n 20 -d 1 -b, twins 9 and 12",
      "Puzzle 3: -s 703 -n 20 -d 1 -b, twins 5 and 20",
      "Puzzle 4: -s 704 -n 20 -d 1 -b, twins 3 and 5",
      "Puzzle 5: -s 705 -n 20 -d 1 -b, twins 9 and 20",
      "Puzzle 6: -s 706 -n 20 -d 1 -b, twins 10 and 17",
      "Puzzle 7: -s 707 -n 20 -d 1 -b, twins 2 and 5",
      "Puzzle 8: -s 708 -n 20 -d 1 -b, twins 1 and 12",
      "Puzzle 9: -s 709 -n 20 -d 1 -b, twins 12 and 14",
      "Puzzle 10: -s 710 -n 20 -d 1 -b, twins 13 and 17",
      "Puzzle 11: -s 711 -n 20 -d 1 -b, twins 10 and 18",
      "Puzzle 12: -s 712 -n 20 -d 1 -b, twins 1 and 16",
    ])
  })
}

test "each line of a random book's contents makes its puzzle alone" with scenarios {
  with_tool(() => {
    lines = run_command("--book 3 -n 12-15 -d 2-1 -b").stdout.lines().map(line => "{line}.")
    expect lines.size == 3
    for line in lines {
      key = run_command("{between(line, ": ", ",")} --key").stdout
      expect key.contains(">The twins are {between(line, "twins ", ".")}.<")
    }
  })
}

test "on A5, the contents may list a crowd that's too large for a page" with scenarios {
  with_tool(() => {
    expect_lines("--book 2 -s 7 -n 12-120 -b --paper a5", [
      "Puzzle 1: -s 701 -n 12 -d 1 -b, twins 3 and 12",
      "Puzzle 2: -s 702 -n 120 -d 1 -b, twins 7 and 73",
    ])
  })
}

test "a book's contents are the same on either paper" with scenarios {
  book = each("--book 5 -s 7 -n 12-40 -d 3-1", "--book 2 -s 7 -n 12-120 -b")
  with_tool(() => {
    expect run_command("{book} --paper a5") == CommandResult { stdout: run_command(book).stdout }
  })
}
