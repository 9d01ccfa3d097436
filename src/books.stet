// A book: a run of puzzles from easy to hard, which are numbered from 1.
import ./casting
import ./figures { Mode }
import ./puzzles { CrowdSize, Differences, Puzzle, Recipe }

pub const max_seed = 999_999_999

pub type BookSize = Int where 2 <= it <= 99
type BookSeed = Int where 0 <= it <= max_seed

// `figures` and `differences` each hold the first puzzle's number, and then the last one's.
pub data Plan {
  seed: BookSeed,
  size: BookSize,
  figures: (CrowdSize, CrowdSize) = (40, 40),
  differences: (Differences, Differences) = (1, 1),
  mode: Mode = :color,
} where figures.0 <= figures.1, differences.0 >= differences.1

pub fn Plan.recipe(self, number: Int) -> Recipe {
  require 1 <= number <= @size

  Recipe {
    seed: u64(100 * @seed + number),
    size: @figures.0 + @progress(number, @figures.1 - @figures.0),
    differences: @differences.0 - @progress(number, @differences.0 - @differences.1),
    mode: @mode,
  }
}

// Returns how far a puzzle is along a range. A half is rounded up, toward the harder end.
fn Plan.progress(self, number: Int, length: Int) -> Int {
  steps = @size - 1
  (2 * length * (number - 1) + steps) / (2 * steps)
}

pub const answers_per_sheet = 3

pub fn Plan.solution_sheets(self) -> Int { @size.ceil_div(answers_per_sheet) }

// Returns the numbers of the puzzles that a sheet of solutions answers. Sheets count from 1 too.
pub fn Plan.answered_on(self, sheet: Int) -> List<Int> {
  require 1 <= sheet <= @solution_sheets()

  earlier = answers_per_sheet * (sheet - 1)
  List.filled_by(min(answers_per_sheet, @size - earlier), at => earlier + at + 1)
}

pub type Book { pub readonly plan: Plan, puzzles: List<Puzzle> }

// Fails if any of its puzzles can't be made.
pub fn make_book(plan: Plan) -> Book {
  var made = List<Puzzle>()
  for number in 1..=plan.size { made.push(casting.make_puzzle(plan.recipe(number))) }
  Book { plan, puzzles: made }
}

pub fn Book.puzzle(self, number: Int) -> read Puzzle { @puzzles[number - 1] }
