// The page that a reader solves, alone or in a book. The two differ only in their feet.
import markup
import ./books { Book }
import ./crowds
import ./layout { body }
import ./papers { Paper }
import ./puzzles { Puzzle }
import ./sheets

pub fn puzzle_page(puzzle: Puzzle, paper: Paper) -> Text {
  page_with_foot(puzzle, sheets.recipe_foot(puzzle.recipe), paper)
}

pub fn book_page(book: Book, puzzle_number: Int, paper: Paper) -> Text {
  puzzle = book.puzzle(puzzle_number)
  page_with_foot(puzzle, sheets.book_foot(puzzle.recipe, puzzle_number), paper)
}

fn page_with_foot(puzzle: Puzzle, foot: Html, paper: Paper) -> Text {
  require puzzle.recipe.size <= paper.max_figures

  (size, mode) = (puzzle.recipe.size, puzzle.recipe.mode)
  places = layout.arrange(size, body)
  var pen = crowds.pen_for(puzzle.recipe)
  var content: List<Html> = [crowds.snow(places.row_tops, places.scale, mode)]
  for place, figure in crowds.draw_crowd(puzzle, edit pen) {
    content.push(crowds.numbered(figure, places, place))
  }

  task = "Only two of these {size} gift bearers are exactly alike. Can you find them?"
  sheets.framed(mode, "Find the Twins", "{sheets.subtitle(task)}\n{content}\n{foot}", pen, paper)
}
