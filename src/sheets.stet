// A sheet with a crowd on it, and the puzzle page. On A4, four units are a millimeter.
import fnv
import markup
import ./art
import ./books { Book }
import ./command_line { options_for }
import ./figures { Mode }
import ./layout { Layout, body }
import ./papers { Paper }
import ./portraits { portrait }
import ./puzzles { Puzzle, Recipe }
import ./shapes { Color, Pen, Shape, line, patch }

pub const middle = body.left + body.width / 2

// The baselines of the line below the body. A book's page has larger type there, so it sits lower.
const foot_baseline = body.bottom() + 20
const book_foot_baseline = body.bottom() + 24

// A book's options are centered in this much of the body's right end. It holds the longest options,
// and is clear of the longest heading that an answer can have.
const options_width = 168

pub fn puzzle_page(puzzle: Puzzle, paper: Paper) -> Text {
  page_with_foot(puzzle, recipe_foot(puzzle.recipe), paper)
}

pub fn book_page(book: Book, puzzle_number: Int, paper: Paper) -> Text {
  puzzle = book.puzzle(puzzle_number)
  y = book_foot_baseline
  foot: Html = """
    <text x='{middle}' y='{y}' font-size='24' font-weight='bold'>Puzzle {puzzle_number}</text>
    {options_label(puzzle.recipe, baseline: y)}
    """
  page_with_foot(puzzle, foot, paper)
}

fn page_with_foot(puzzle: Puzzle, foot: Html, paper: Paper) -> Text {
  require puzzle.recipe.size <= paper.max_figures

  places = layout.arrange(puzzle.recipe.size, body)
  var pen = pen_for(puzzle.recipe)
  var content: List<Html> = [snow(places.row_tops, places.scale, puzzle.recipe.mode)]
  for place, figure in draw_crowd(puzzle, edit pen) {
    content.push(numbered(figure, places, place))
  }

  task = "Only two of these {puzzle.recipe.size} gift bearers are exactly alike. Can you find them?"
  sheet(puzzle.recipe.mode, "Find the Twins", "{subtitle(task)}\n{content}\n{foot}", pen, paper)
}

// A page and its key both begin by drawing the crowd, so the ids that they share mean the same.
pub fn pen_for(recipe: Recipe) -> Pen { Pen.new(fnv.hash_64(describe(recipe))) }

pub fn draw_crowd(puzzle: Puzzle, edit pen: Pen) -> List<Html> {
  puzzle.crowd.map(look => pen.draw(portrait(look, puzzle.recipe.mode)))
}

// What a reader calls the figure at this place in the crowd.
pub fn number(place: Int) -> Int { place + 1 }

// Puts a figure in its place on the sheet, with its number below.
pub fn numbered(figure: Html, places: Layout, place: Int) -> Html {
  """
    <g class='figure' transform='{places.transform(place)}'>
    {figure}
    <text x='{art.width / 2}' y='{art.height + 14}' font-size='14'>{number(place)}</text></g>

    """
}

pub const sky_color = Color.haze

// A sky with a bank of snow for each row to stand on. Line art is clearer with nothing behind it.
pub fn snow(row_tops: [Int], scale: F64, mode: Mode) -> Html {
  if mode is :black_and_white { return "" }

  depth = F64(art.height - 22) * scale
  wave = body.width / 8
  drifts = "q{-wave / 2} -9 {-wave} 0" + " t{-wave} 0".repeat(7)
  var skies = List<Html>()
  for top in row_tops {
    edge = "M{body.left} {top + 8} q0 -12 12 -12 h{body.width - 24} q12 0 12 12"
    skies.push("<path d='{edge} v{(depth - 8.0).round()} {drifts} Z' fill='{sky_color.hex}'/>\n")
  }

  "{skies}"
}

// `pen` has to be the one that drew `content`. The paper only sets the sheet's outer size, and a
// viewer scales the viewBox evenly to fit that.
pub fn sheet(mode: Mode, title: Str, content: Html, take pen: Pen, paper: Paper) -> Text {
  (w, h) = (paper.width_mm, paper.height_mm)
  flags = pen.draw(shapes.for_mode(bunting(), mode))
  document: Html = """
    <svg xmlns='http://www.w3.org/2000/svg' width='{w}mm' height='{h}mm' viewBox='0 0 840 1188'
      font-family='Georgia, Times New Roman, serif' text-anchor='middle'>
    <title>{title}</title>
    <rect width='840' height='1188' fill='#ffffff'/>
    {flags}<g transform='matrix(-1 0 0 1 840 0)'>{flags}</g>
    <text x='{middle}' y='80' font-size='46' font-weight='bold'>{title}</text>
    {content}
    {pen.definitions()}
    </svg>

    """
  document.xml()
}

pub fn subtitle(words: Str) -> Html { "<text x='{middle}' y='114' font-size='18'>{words}</text>" }

pub fn recipe_foot(recipe: Recipe) -> Html {
  "<text x='{middle}' y='{foot_baseline}' font-size='11'>{describe(recipe)}</text>"
}

// Gives all that's needed to make the puzzle again.
pub fn describe(recipe: Recipe) -> Text {
  differences = recipe.differences.with_noun("difference", "differences")
  mode = recipe.mode.name.replace("_", " ")
  "Puzzle {recipe.seed} · {recipe.size} figures · near matches have {differences} · {mode}"
}

// Gives a book's puzzle's options in 3 mm type, at the right end of a line.
pub fn options_label(recipe: Recipe, baseline: Int) -> Html {
  x = body.right() - options_width / 2
  "<text x='{x}' y='{baseline}' font-size='12'>{options_for(recipe)}</text>"
}

fn bunting() -> List<Shape> {
  colors = [Color.red, :gold, :green, :blue, :pink, :gold]
  heights = [42, 50, 55, 57, 55, 50, 42]
  var drawing: List<Shape> = [line("M40 40 L46 42 M214 42 L220 40")]
  for at, color in colors {
    (x, left, right) = (46 + 28 * at, heights[at], heights[at + 1])
    tip = "{x + 14 + left - right} {(left + right) / 2 + 28}"
    drawing.push(patch(color, "M{x} {left} L{x + 28} {right} L{tip} Z"))
  }

  drawing
}
