// A book's solutions. Each answer has a heading with its page's options beside it, a row with the
// twins and their impostors, and the key's notes.
import fnv
import markup
import ./art
import ./books { Book }
import ./crowds { number }
import ./layout { body }
import ./markings { circle_height, circle_reach, spotlight, twin_circle }
import ./papers { Paper }
import ./portraits { portrait }
import ./puzzles { Puzzle }
import ./shapes { Pen }
import ./sheets { middle }
import ./spoilers { note_lines, notes_title }

// Three answers fill the sheet below its title.
const first_top = 98
const answer_height = 354

// What an answer's other pieces leave of its height goes to the figures. With six impostors that's
// just enough for their size on a page of 120, so none of these can grow.
const heading_height = 26
const line_height = 14
const note_height = 2 * line_height
const notes_title_height = 20
const gap_below = 8

// With few notes, the room that's left over sets the answers further apart.
const max_lineup_height = 184

// Type is at least 3 mm on A4, and the longest note has no room for more.
const font_size = 12

pub fn solutions_sheet(book: Book, sheet_number: Int, paper: Paper) -> Text {
  answered = book.plan.answered_on(sheet_number)

  // These figures aren't drawn in a page's order, so their ids can't be those of any page.
  recipes = answered.map(puzzle_number => sheets.describe(book.puzzle(puzzle_number).recipe))
  var pen = Pen.new(fnv.hash_64("Solutions to {recipes}")), answers = List<Html>()
  for at, puzzle_number in answered {
    top = first_top + at * answer_height
    answers.push(answer(book.puzzle(puzzle_number), puzzle_number, top, edit pen))
  }

  sheets.framed(book.plan.mode, "Solutions", "{answers}", pen, paper)
}

fn answer(puzzle: Puzzle, puzzle_number: Int, top: Int, edit pen: Pen) -> Html {
  (first, second) = puzzle.twins
  heading = "Puzzle {puzzle_number}: the twins are {number(first)} and {number(second)}."
  notes_height = notes_title_height + note_height * puzzle.impostors().size
  room = answer_height - heading_height - notes_height - gap_below
  notes_top = top + heading_height + min(room, max_lineup_height)
  """
    <g class='answer' font-size='{font_size}'>
    <text x='{middle}' y='{top + 18}' font-size='18' font-weight='bold'>{heading}</text>
    {sheets.options_label(puzzle.recipe, baseline: top + 18)}
    {lineup(puzzle, top + heading_height, notes_top, edit pen)}
    {notes_below_lineup(puzzle, notes_top)}</g>

    """
}

// Stands the twins and then their impostors in a row, as large as will fit above their numbers.
fn lineup(puzzle: Puzzle, top: Int, bottom: Int, edit pen: Pen) -> Html {
  mode = puzzle.recipe.mode
  shown = [puzzle.twins.0, puzzle.twins.1] + puzzle.impostors()
  percent = (bottom - line_height - top) * 100 / circle_height
  step = body.width / shown.size
  left = body.left + (step - art.width * percent / 100) / 2
  row_top = top + (circle_reach * percent).ceil_div(100)
  scale = F64(percent) / 100.0

  var figures = List<Html>(), circles = List<Html>()
  for at, place in shown {
    transform = layout.transform_to((left + at * step, row_top), scale)
    var figure = pen.draw(portrait(puzzle.crowd[place], mode))
    if at < 2 {
      circles.push(twin_circle(transform, mode))
    } else {
      figure = spotlight(figure, puzzle, place, edit pen)
    }

    // The number is outside the transform, so that it doesn't shrink with its figure.
    x = body.left + at * step + step / 2
    caption: Html = "<text x='{x}' y='{bottom - 1}' font-size='13'>{number(place)}</text>"
    figures.push("<g class='figure'><g transform='{transform}'>\n{figure}\n</g>{caption}</g>\n")
  }

  "{crowds.snow([row_top], scale, mode)}{circles}{figures}"
}

fn notes_below_lineup(puzzle: Puzzle, top: Int) -> Html {
  y = top + notes_title_height - 2
  lines = note_lines(puzzle, first_baseline: y + line_height, note_height, line_height)
  "<text x='{middle}' y='{y}' font-weight='bold'>{notes_title}</text>\n{lines}"
}
