test "no two puzzles share a file's name, even where their numbers could run together" {
  var names = Set<Text>()
  for seed in [1, 11, 12, 112, 1122] {
    for size in 12..=120 {
      for differences in 1..=5 {
        for mode in Mode.all {
          recipe = Recipe { seed: u64(seed), size, differences, mode }
          names.extend(Paper.all.flat_map(paper => [
            page_name(recipe, paper),
            key_name(recipe, paper),
          ]))
        }
      }
    }
  }

  expect names.size == 5 * 109 * 5 * 2 * 2 * 2
}

test "no two books share a folder, even where their numbers could run together" {
  crowds: List<(Int, Int)> = [(12, 12), (12, 40), (12, 120), (40, 40), (40, 120), (120, 120)]
  var names = Set<Text>()
  for seed in [1, 11, 12, 112] {
    for size in [2, 12, 21, 22] {
      for figures in crowds {
        for differences in [(1, 1), (2, 1), (2, 2), (5, 1), (5, 2)] {
          for mode in Mode.all {
            plan = Plan { seed, size, figures, differences, mode }
            names.extend(Paper.all.map(paper => book_folder_name(plan, paper)))
          }
        }
      }
    }
  }

  expect names.size == 4 * 4 * 6 * 5 * 2 * 2
}
