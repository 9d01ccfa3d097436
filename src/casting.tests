import ./figures { Mode, differences }

test "any recipe makes a puzzle" (recipe: Recipe) { expect make_puzzle(recipe).recipe == recipe }

test "the tightest recipes are met long before the search gives up" {
  recipe = Recipe {
    seed: 1,
    size: each(12, 13, 15, 19, 30, 33, 40, 41, 49, 120),
    differences: each(1, 5),
    mode: each(Mode.all),
  }

  color_answer = make_puzzle(Recipe { ..recipe, mode: :color }).twins
  expect any attempt in 0..tries_per_crowd / 20 {
    try_crowd(recipe, attempt) is some(puzzle)
      and (recipe.mode is :color or puzzle.twins != color_answer)
  }
}

test "a seed repeats its puzzle, and another seed doesn't" {
  crowd = make_puzzle(Recipe { seed: 7 }).crowd
  expect make_puzzle(Recipe { seed: 7 }).crowd == crowd
  expect make_puzzle(Recipe { seed: 8 }).crowd != crowd
}

test "on page 21, whose rows hold eight, one twin isn't right above the other" {
  (first, second) = make_puzzle(Recipe { seed: 21 }).twins
  expect second != first + 8
}

test "a seed's color page doesn't give away its black-and-white one" {
  (seed, size) = each((33166, 12), (1, 20), (706, 20), (707, 20), (709, 20), (712, 20))
  color = Recipe { seed: u64(seed), size }
  expect make_puzzle(Recipe { ..color, mode: :black_and_white }).twins != make_puzzle(color).twins
}

test "no black-and-white puzzle has its color puzzle's answer" (recipe: Recipe) {
  set_time_limit(120s)

  // Small crowds are the likeliest to share one, so each draw tries those too.
  for size in [recipe.size, 12, 15, 20, 25] {
    color = Recipe { ..recipe, size, mode: :color }
    expect make_puzzle(Recipe { ..color, mode: :black_and_white }).twins != make_puzzle(color).twins
  }
}

// Adds up how many figures show each of this one's parts.
fn commonness(puzzle: Puzzle, look: Look) -> Int {
  look.parts().sum(part => puzzle.crowd.count(other => other.shows(part)))
}

test "over many pages, the twins' parts and places are ordinary" {
  var rarer_figures = 0, places = Set<Int>()
  for seed in 0..100 {
    puzzle = make_puzzle(Recipe { seed: u64(seed) })
    twins = commonness(puzzle, puzzle.crowd[puzzle.twins.0])
    rarer_figures += puzzle.crowd.count(look => commonness(puzzle, look) < twins)
    places.extend([puzzle.twins.0, puzzle.twins.1])
  }

  // About half of the 38 others should have rarer parts.
  expect 15 <= rarer_figures / 100 <= 23
  expect places.size >= 38
}

fn expect_no_impostor_by_skin(recipe: Recipe) {
  puzzle = make_puzzle(recipe)
  for place in puzzle.impostors() {
    expect not differences(puzzle.crowd[puzzle.twins.0], puzzle.crowd[place]).has(:skin_color)
  }
}

test "an impostor isn't made by changing someone's skin" {
  expect_no_impostor_by_skin(Recipe { seed: u64(each(0..20)), differences: 3 })
}

test "a chance look-alike from another family isn't an impostor by its skin" {
  (seed, size) = each((24, 24), (70, 70), (1023, 23))
  expect_no_impostor_by_skin(Recipe { seed: u64(seed), size, differences: 5 })
}

test "a page uses at most four parts for a feature, or three if it's under forty" (recipe: Recipe) {
  crowd = make_puzzle(recipe).crowd
  most = if recipe.size < 40 { 3 } else { 4 }
  for feature in Feature.all {
    expect feature.parts().count(part => crowd.any(look => look.shows(part))) <= most
  }
}

test "an impostor more often has a small change than a new hat or a new coat color" {
  var changes = List<Feature>()
  for seed in 0..100 {
    puzzle = make_puzzle(Recipe { seed: u64(seed) })
    for place in puzzle.impostors() {
      changes += differences(puzzle.crowd[puzzle.twins.0], puzzle.crowd[place])
    }
  }

  for small in [Feature.badge, :ribbon, :hem, :shoes] {
    for large in [Feature.hat, :coat_color] {
      expect changes.count(change => change == small) > 2 * changes.count(change => change == large)
    }
  }
}
