// A book's solutions. Each answer has a heading with its page's options beside it, a row with the
// twins and their impostors, and the key's notes.
import fnv
import markup
import ./answer_key { circle_thickness, notes_title }
import ./art { whole_figure }
import ./books { Book }
import ./crowds { number }
import ./layout { body }
import ./papers { Paper }
import ./portraits { portrait }
import ./puzzles { Puzzle }
import ./shapes { Pen }
import ./sheets { middle }

// Three answers fill the sheet below its title.
const first_top = 98
const answer_height = 354

// What an answer's other pieces leave of its height goes to the figures. With six impostors that's
// just enough for their size on a page of 120, so none of these can grow.
const heading_height = 26
const line_height = 14
const notes_title_height = 20
const gap_below = 8

// With few notes, the room that's left over sets the answers further apart.
const max_lineup_height = 184

// Type is at least 3 mm on A4, and the longest note has no room for more.
const font_size = 12

// How far a twin's circle reaches above its figure, and how high it is, in the figure's units.
const circle_reach = whole_figure.y_radius + circle_thickness / 2 - whole_figure.y
const circle_height = 2 * whole_figure.y_radius + circle_thickness

pub fn solutions_sheet(book: Book, sheet: Int, paper: Paper) -> Text {
  answered = book.plan.answered_on(sheet)

  // These figures aren't drawn in a page's order, so their ids can't be those of any page.
  recipes = answered.map(puzzle_number => sheets.describe(book.puzzle(puzzle_number).recipe))
  var pen = Pen.new(fnv.hash_64("Solutions to {recipes}")), answers = List<Html>()
  for at, puzzle_number in answered {
    top = first_top + at * answer_height
    answers.push(answer(book.puzzle(puzzle_number), puzzle_number, top, edit pen))
  }

  sheets.framed(book.plan.mode, "Solutions", "{answers}", pen, paper)
}

fn answer(puzzle: Puzzle, puzzle_number: Int, top: Int, edit pen: Pen) -> Html {
  (first, second) = puzzle.twins
  heading = "Puzzle {puzzle_number}: the twins are {number(first)} and {number(second)}."
  notes_height = notes_title_height + 2 * line_height * puzzle.impostors().size
  room = answer_height - heading_height - notes_height - gap_below
  notes_top = top + heading_height + min(room, max_lineup_height)
  """
    <g class='answer' font-size='{font_size}'>
    <text x='{middle}' y='{top + 18}' font-size='18' font-weight='bold'>{heading}</text>
    {sheets.options_label(puzzle.recipe, baseline: top + 18)}
    {lineup(puzzle, top + heading_height, notes_top, edit pen)}
    {notes(puzzle, notes_top)}</g>

    """
}

// Stands the twins and then their impostors in a row, as large as will fit above their numbers.
fn lineup(puzzle: Puzzle, top: Int, bottom: Int, edit pen: Pen) -> Html {
  mode = puzzle.recipe.mode
  shown = [puzzle.twins.0, puzzle.twins.1] + puzzle.impostors()
  percent = (bottom - line_height - top) * 100 / circle_height
  step = body.width / shown.size
  left = body.left + (step - art.width * percent / 100) / 2
  row_top = top + (circle_reach * percent).ceil_div(100)
  scale = F64(percent) / 100.0

  var figures = List<Html>(), circles = List<Html>()
  for at, place in shown {
    transform = layout.transform_to((left + at * step, row_top), scale)
    var figure = pen.draw(portrait(puzzle.crowd[place], mode))
    if at < 2 {
      circles.push(answer_key.twin_circle(transform, mode))
    } else {
      figure = answer_key.spotlight(figure, puzzle, place, edit pen)
    }

    // The number is outside the transform, so that it doesn't shrink with its figure.
    x = body.left + at * step + step / 2
    caption: Html = "<text x='{x}' y='{bottom - 1}' font-size='13'>{number(place)}</text>"
    figures.push("<g class='figure'><g transform='{transform}'>\n{figure}\n</g>{caption}</g>\n")
  }

  "{crowds.snow([row_top], scale, mode)}{circles}{figures}"
}

fn notes(puzzle: Puzzle, top: Int) -> Html {
  var y = top + notes_title_height - 2
  var lines: List<Html> = ["<text x='{middle}' y='{y}' font-weight='bold'>{notes_title}</text>\n"]
  for place in puzzle.impostors() {
    (mistake, correction) = answer_key.note(puzzle, place)
    lines.push("<text x='{middle}' y='{y + line_height}'>{mistake}</text>\n")
    y += 2 * line_height
    lines.push("<text x='{middle}' y='{y}' font-style='italic'>{correction}</text>\n")
  }

  "{lines}"
}
