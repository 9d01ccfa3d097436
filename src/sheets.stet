// The frame that every sheet has: its paper, bunting and title, and the lines above and below its
// body. On A4, four units are a millimeter.
import markup
import ./command_line { options_for }
import ./figures { Mode }
import ./layout { body }
import ./papers { Paper }
import ./puzzles { Recipe }
import ./shapes { Color, Pen, Shape, line, patch }

pub const middle = body.left + body.width / 2

// The baselines of the line below the body. A book's page has larger type there, so it sits lower.
const foot_baseline = body.bottom() + 20
const book_foot_baseline = body.bottom() + 24

// A book's options are centered in this much of the body's right end. It holds the longest options,
// and is clear of the longest heading that an answer can have.
const options_width = 168

// `pen` has to be the one that drew `content`. The paper only sets the sheet's outer size, and a
// viewer scales the viewBox evenly to fit that.
pub fn framed(mode: Mode, title: Str, content: Html, take pen: Pen, paper: Paper) -> Text {
  (w, h) = (paper.width_mm, paper.height_mm)
  flags = pen.draw(shapes.for_mode(bunting(), mode))
  document: Html = """
    <svg xmlns='http://www.w3.org/2000/svg' width='{w}mm' height='{h}mm' viewBox='0 0 840 1188'
      font-family='Georgia, Times New Roman, serif' text-anchor='middle'>
    <title>{title}</title>
    <rect width='840' height='1188' fill='#ffffff'/>
    {flags}<g transform='matrix(-1 0 0 1 840 0)'>{flags}</g>
    <text x='{middle}' y='80' font-size='46' font-weight='bold'>{title}</text>
    {content}
    {pen.definitions()}
    </svg>

    """
  document.xml()
}

pub fn subtitle(words: Str) -> Html { "<text x='{middle}' y='114' font-size='18'>{words}</text>" }

pub fn recipe_foot(recipe: Recipe) -> Html {
  "<text x='{middle}' y='{foot_baseline}' font-size='11'>{describe(recipe)}</text>"
}

// Gives all that's needed to make the puzzle again.
pub fn describe(recipe: Recipe) -> Text {
  differences = recipe.differences.with_noun("difference", "differences")
  mode = recipe.mode.name.replace("_", " ")
  "Puzzle {recipe.seed} · {recipe.size} figures · near matches have {differences} · {mode}"
}

pub fn book_foot(recipe: Recipe, puzzle_number: Int) -> Html {
  y = book_foot_baseline
  """
    <text x='{middle}' y='{y}' font-size='24' font-weight='bold'>Puzzle {puzzle_number}</text>
    {options_label(recipe, baseline: y)}
    """
}

// Gives a book's puzzle's options in 3 mm type, at the right end of a line.
pub fn options_label(recipe: Recipe, baseline: Int) -> Html {
  x = body.right() - options_width / 2
  "<text x='{x}' y='{baseline}' font-size='12'>{options_for(recipe)}</text>"
}

fn bunting() -> List<Shape> {
  colors = [Color.red, :gold, :green, :blue, :pink, :gold]
  heights = [42, 50, 55, 57, 55, 50, 42]
  var drawing: List<Shape> = [line("M40 40 L46 42 M214 42 L220 40")]
  for at, color in colors {
    (x, left, right) = (46 + 28 * at, heights[at], heights[at + 1])
    tip = "{x + 14 + left - right} {(left + right) / 2 + 28}"
    drawing.push(patch(color, "M{x} {left} L{x + 28} {right} L{tip} Z"))
  }

  drawing
}
