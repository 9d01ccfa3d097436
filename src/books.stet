// A book: a run of puzzles from easy to hard, which are numbered from 1.
import ./casting
import ./figures { Mode }
import ./puzzles { CrowdSize, Differences, Puzzle, Recipe, default_differences, default_figures }

pub const max_seed = 999_999_999

pub type BookSize = Int where 2 <= it <= 99
type BookSeed = Int where 0 <= it <= max_seed

// `figures` and `differences` each hold the first puzzle's number, and then the last one's.
pub data Plan {
  seed: BookSeed,
  size: BookSize,
  figures: (CrowdSize, CrowdSize) = (default_figures, default_figures),
  differences: (Differences, Differences) = (default_differences, default_differences),
  mode: Mode = :color,
} where figures.0 <= figures.1, differences.0 >= differences.1

// Whether `value` is the whole number nearest to the point `step / steps` of the way along a range.
// Of two that are as near, it's the one toward the range's end.
spec fn is_nearest(value: Int, range: (Int, Int), step: Int, steps: Int) -> Bool {
  excess = value * steps - (range.0 * (steps - step) + range.1 * step)
  if range.0 <= range.1 { -steps < 2 * excess <= steps } else { -steps <= 2 * excess < steps }
}

pub fn Plan.recipe(self, number: Int) -> Recipe {
  require 1 <= number <= @size

  claim result.seed == 100 * @seed + number and result.mode == @mode
  claim is_nearest(result.size, @figures, number - 1, @size - 1)
  claim is_nearest(result.differences, @differences, number - 1, @size - 1)
  claim result.size <= @figures.1  // So a paper that takes the last crowd takes them all.
  claim never panics

  Recipe {
    seed: u64(100 * @seed + number),
    size: @figures.0 + @progress(number, @figures.1 - @figures.0),
    differences: @differences.0 - @progress(number, @differences.0 - @differences.1),
    mode: @mode,
  }
}

// Returns how far a puzzle is along a range. A half is rounded up, toward the harder end.
fn Plan.progress(self, number: Int, length: Int) -> Int {
  steps = @size - 1
  (2 * length * (number - 1) + steps) / (2 * steps)
}

// A reader who has several volumes never meets a recipe twice.
pub proof fn no_recipe_repeats(a: Plan, in_a: Int, b: Plan, in_b: Int) {
  require 1 <= in_a <= a.size, 1 <= in_b <= b.size, a.seed != b.seed or in_a != in_b

  claim a.recipe(in_a).seed != b.recipe(in_b).seed
}

pub const answers_per_sheet = 3

pub fn Plan.solution_sheets(self) -> Int { @size.ceil_div(answers_per_sheet) }

// Returns the numbers of the puzzles that a sheet of solutions answers. Sheets count from 1 too.
pub fn Plan.answered_on(self, sheet_number: Int) -> List<Int> {
  require 1 <= sheet_number <= @solution_sheets()

  // Only the last sheet may have fewer than three, and none answers a puzzle that isn't there.
  claim result.size == 3 or (sheet_number == @solution_sheets() and 1 <= result.size < 3)
  claim every at, number in result {
    number == 3 * (sheet_number - 1) + at + 1 and number <= @size
  }

  earlier = answers_per_sheet * (sheet_number - 1)
  List.filled_by(min(answers_per_sheet, @size - earlier), at => earlier + at + 1)
}

// Every puzzle is answered on one of the book's sheets, and nowhere else.
pub proof fn is_answered_once(plan: Plan, number: Int, sheet_number: Int, at: Int) {
  require 1 <= number <= plan.size, 1 <= sheet_number <= plan.solution_sheets()

  claim 1 <= (number + 2) / 3 <= plan.solution_sheets()
  claim (0 <= at < plan.answered_on(sheet_number).size
      and plan.answered_on(sheet_number)[at] == number)
    == (sheet_number == (number + 2) / 3 and at == (number - 1) % 3)
}

pub type Book { pub readonly plan: Plan, puzzles: List<Puzzle> }
  claim @puzzles.size == @plan.size
  claim every at, puzzle in @puzzles { puzzle.recipe == @plan.recipe(at + 1) }

// Fails if any of its puzzles can't be made.
pub fn make_book(plan: Plan) -> Book {
  claim if succeeds { result.plan == plan }

  var made = List<Puzzle>()
  for number in 1..=plan.size { made.push(casting.make_puzzle(plan.recipe(number))) }
  Book { plan, puzzles: made }
}

pub fn Book.puzzle(self, number: Int) -> read Puzzle {
  require 1 <= number <= @plan.size

  claim result.recipe == @plan.recipe(number)

  @puzzles[number - 1]
}

// No puzzle has fewer figures or more differences than the one before it.
pub proof fn never_gets_easier(book: Book, number: Int) {
  require 2 <= number <= book.plan.size

  claim book.puzzle(number).crowd.size >= book.puzzle(number - 1).crowd.size
  claim book.puzzle(number).recipe.differences <= book.puzzle(number - 1).recipe.differences
}
