// A book's contents, which --book prints when it has nowhere to save.
import ./books { Book }
import ./command_line { options_for }
import ./crowds { number }

// Lists the options that make each puzzle alone, and its twins.
pub fn contents(book: Book) -> Text {
  var lines = ""
  for puzzle_number in 1..=book.plan.size {
    puzzle = book.puzzle(puzzle_number)
    twins = "{number(puzzle.twins.0)} and {number(puzzle.twins.1)}"
    lines.add("Puzzle {puzzle_number}: {options_for(puzzle.recipe)}, twins {twins}\n")
  }

  lines
}
