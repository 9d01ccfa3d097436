// Turns a drawn recipe into a book, which runs from the easiest puzzle up to one with its options.
pub fn plan_up_to(last: Recipe, size: BookSize) -> Plan {
  Plan {
    seed: Int(last.seed % 1_000_000_000),
    size,
    figures: (12, last.size),
    differences: (5, last.differences),
    mode: last.mode,
  }
}

fn Plan.recipes(self) -> List<Recipe> { List.filled_by(@size, at => @recipe(at + 1)) }

test "a book's puzzles are spread along its ranges, and halves go to the harder side" {
  recipes = Plan { seed: 7, size: 5, figures: (12, 40), differences: (3, 1) }.recipes()
  expect recipes.map(recipe => recipe.seed) == [701, 702, 703, 704, 705]
  expect recipes.map(recipe => recipe.size) == [12, 19, 26, 33, 40]
  expect recipes.map(recipe => recipe.differences) == [3, 2, 2, 1, 1]
  expect Plan { seed: 0, size: 3, figures: (15, 20) }.recipe(2).size == 18
}

// Tries every number from the harder end of a range, and keeps the first that's nearest.
fn nearest(range: (Int, Int), number: Int, size: Int) -> Int {
  (easy, hard) = range
  exact = easy * (size - number) + hard * (number - 1)
  choices = List.filled_by((easy - hard).abs() + 1, at => hard + at * (easy - hard).sign())
  choices.min_by(choice => (choice * (size - 1) - exact).abs()) else panic("a range has a number")
}

test "each puzzle has the nearest whole numbers, and is no easier than the last" (plan: Plan) {
  recipes = plan.recipes()
  for at, recipe in recipes {
    expect recipe.size == nearest(plan.figures, at + 1, plan.size)
    expect recipe.differences == nearest(plan.differences, at + 1, plan.size)
    expect recipe.mode == plan.mode
  }

  expect recipes.map(recipe => recipe.size).is_sorted()
  expect recipes.map(recipe => recipe.differences).reversed().is_sorted()
}

test "a book's puzzle is the one that its recipe gives alone" {
  plan = Plan { seed: 7, size: 3, figures: (12, 20), differences: (3, 1), mode: each(Mode.all) }
  book = make_book(plan)
  for at, recipe in plan.recipes() {
    expect book.puzzle(at + 1).crowd == casting.make_puzzle(recipe).crowd
  }
}

test "the solutions answer each puzzle once, in order, and three to a sheet" {
  plan = Plan { seed: 7, size: each(2..=99) }
  answered = List.filled_by(plan.solution_sheets(), at => plan.answered_on(at + 1))
  expect answered == List.filled_by(plan.size, at => at + 1).chunks(3).map(three => copy three)
}
