import server/scenarios { read_file, run_command }
import ./main { with_tool }
import ./running { expect_book, expect_lines, expect_save }

test "a file's name gives its seed, and each option that isn't the default" with scenarios {
  with_tool(() => {
    expect_save("-s 5", "twins-5")
    expect_save("-s 5 -b", "twins-5-b")
    expect_save("-b -d 3 -n 15 -s 5", "twins-5-n15-d3-b")
    expect_save("--seed 5 --figures 40 --differences 1", "twins-5")
    expect_save("-s 1 -n 120", "twins-1-n120")
    expect_save("-s 24 -d 5", "twins-24-d5")
    expect_save("-s 21", "twins-21")
    expect_save("-s 33166 -n 12 -b", "twins-33166-n12-b")
  })
}

test "a name gets -a5 after the other options, and neither paper replaces the other"
    with scenarios {
  with_tool(() => {
    expect_save("-s 5 --paper a5", "twins-5-a5")
    expect_save("-s 5 --paper a4", "twins-5")
    expect_save("-s 5 -n 15 -d 3 -b", "twins-5-n15-d3-b")
    expect_save("--paper A5 -s 5 -n 15 -d 3 -b", "twins-5-n15-d3-b-a5")
  })
}

test "a page with the largest seed and every option is saved, in folders that weren't there yet"
    with scenarios {
  stem = "a/b/twins-18446744073709551615-n66-d5-b-a5"
  options = "-s 18446744073709551615 -n 66 -d 5 -b --paper a5"
  (page, key) = ("{stem}.svg", "{stem}-key.svg")
  with_tool(() => {
    expect_lines("{options} -o a/b", [page, key])
    expect read_file(page) == run_command(options).stdout
    expect read_file(key) == run_command("{options} --key").stdout
  })
}

test "no two puzzles share a file's name, even where their numbers could run together" {
  var names = Set<Text>()
  for seed in [1, 11, 12, 112, 1122] {
    for size in 12..=120 {
      for differences in 1..=5 {
        for mode in Mode.all {
          recipe = Recipe { seed: u64(seed), size, differences, mode }
          names.extend(Paper.all.flat_map(paper => [
            page_name(recipe, paper),
            key_name(recipe, paper),
          ]))
        }
      }
    }
  }

  expect names.size == 5 * 109 * 5 * 2 * 2 * 2
}

test "--out saves a book in a folder of its own, and prints its pages and then its solutions"
    with scenarios {
  with_tool(() => {
    expect run_command("-s 7 -n 12 -o out").exit_code == 0
    expect_book(
      "--book 4 -s 7 -n 12-40 -d 3-1 -o out",
      Plan { seed: 7, size: 4, figures: (12, 40), differences: (3, 1) },
      "out/twins-7-book4-n12-40-d3-1",
    )
    expect_book(
      "--book 3 -s 7 -n 40-40 -d 2-2 -b -o out",
      Plan { seed: 7, size: 3, differences: (2, 2), mode: :black_and_white },
      "out/twins-7-book3-d2-b",
    )
    expect_book("--book 2 -s 7 -o out", Plan { seed: 7, size: 2 }, "out/twins-7-book2")
    expect_book(
      "--book 2 -s 7 -n 40-41 -d 1-1 -o out",
      Plan { seed: 7, size: 2, figures: (40, 41) },
      "out/twins-7-book2-n40-41",
    )
    expect_book(
      "--book 2 -s 999999999 -n 120 -d 5 -b -o out",
      Plan {
        seed: 999999999,
        size: 2,
        figures: (120, 120),
        differences: (5, 5),
        mode: :black_and_white,
      },
      "out/twins-999999999-book2-n120-d5-b",
    )
  })
}

test "a book's folder gets -a5, and neither paper replaces the other" with scenarios {
  with_tool(() => {
    expect_book(
      "--book 4 -s 7 -n 12-40 -d 3-1 --paper a5 -o out",
      Plan { seed: 7, size: 4, figures: (12, 40), differences: (3, 1) },
      "out/twins-7-book4-n12-40-d3-1-a5",
      :a5,
    )

    plan = Plan { seed: 7, size: 2, mode: :black_and_white }
    expect_book("--book 2 -s 7 -b -o out", plan, "out/twins-7-book2-b")
    expect_book("--book 2 -s 7 -b --paper a5 -o out", plan, "out/twins-7-book2-b-a5", :a5)
    expect_book("--book 2 -s 7 -b --paper a4 -o out", plan, "out/twins-7-book2-b")
  })
}

test "no two books share a folder, even where their numbers could run together" {
  crowds: List<(Int, Int)> = [(12, 12), (12, 40), (12, 120), (40, 40), (40, 120), (120, 120)]
  var names = Set<Text>()
  for seed in [1, 11, 12, 112] {
    for size in [2, 12, 21, 22] {
      for figures in crowds {
        for differences in [(1, 1), (2, 1), (2, 2), (5, 1), (5, 2)] {
          for mode in Mode.all {
            plan = Plan { seed, size, figures, differences, mode }
            names.extend(Paper.all.map(paper => book_folder_name(plan, paper)))
          }
        }
      }
    }
  }

  expect names.size == 4 * 4 * 6 * 5 * 2 * 2
}
