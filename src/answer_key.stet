// The key: the same crowd, with the twins circled and each impostor's mistakes ringed and named.
import markup
import ./crowds { number }
import ./layout { body }
import ./markings { spotlight, twin_circle }
import ./papers { Paper }
import ./puzzles { Puzzle }
import ./shapes { Pen }
import ./sheets { middle }
import ./spoilers { note_lines, notes_title }

const note_height = 46
const line_height = 19

pub fn key_page(puzzle: Puzzle, paper: Paper) -> Text {
  (first, second) = puzzle.twins
  impostors = puzzle.impostors()

  // The crowd stands as it does on the puzzle page, and is shrunk to make room for the notes.
  crowd_height = body.height - note_height * (impostors.size + 1)
  scale = (F64(crowd_height) / F64(body.height)).to_fixed(3)
  shrink = "translate({middle} {body.top}) scale({scale}) translate({-middle} {-body.top})"
  var pen = crowds.pen_for(puzzle.recipe)
  crowd: Html = "<g transform='{shrink}'>\n{marked_crowd(puzzle, edit pen)}</g>\n"

  answer = sheets.subtitle("The twins are {number(first)} and {number(second)}.")
  content = [crowd, notes_below_crowd(puzzle, top: body.top + crowd_height)]
  foot = sheets.recipe_foot(puzzle.recipe)
  sheets.framed(puzzle.recipe.mode, "The Answer", "{answer}\n{content}\n{foot}", pen, paper)
}

fn marked_crowd(puzzle: Puzzle, edit pen: Pen) -> Html {
  mode = puzzle.recipe.mode
  impostors = puzzle.impostors()
  places = layout.arrange(puzzle.recipe.size, body)
  var crowd = List<Html>(), circles = List<Html>()
  for place, drawing in crowds.draw_crowd(puzzle, edit pen) {
    var figure = drawing
    if place == puzzle.twins.0 or place == puzzle.twins.1 {
      circles.push(twin_circle(places.transform(place), mode))
    } else if impostors.has(place) {
      figure = spotlight(figure, puzzle, place, edit pen)
    } else {
      figure = "<g opacity='0.18'>{figure}</g>"
    }

    crowd.push(crowds.numbered(figure, places, place))
  }

  // The circles go behind the crowd, where they can't hide a detail or a number.
  "{circles}{crowd}"
}

// Long lists of parts need smaller letters to fit on a line.
fn note_font_size(mistakes: Int) -> Int {
  if mistakes <= 3 { 16 } else { 13 }
}

fn notes_below_crowd(puzzle: Puzzle, top: Int) -> Html {
  lines = note_lines(puzzle, first_baseline: top + 12 + note_height, note_height, line_height)
  """
    <text x='{middle}' y='{top + 28}' font-size='20' font-weight='bold'>{notes_title}</text>
    <g font-size='{note_font_size(puzzle.recipe.differences)}'>
    {lines}</g>
    """
}
