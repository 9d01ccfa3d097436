// Draws a puzzle's figures, with their numbers and the snow that they stand on.
import fnv
import markup
import ./art
import ./figures { Mode }
import ./layout { Layout, body }
import ./portraits { portrait }
import ./puzzles { Puzzle, Recipe }
import ./shapes { Color, Pen }
import ./sheets

// A page and its key both begin by drawing the crowd, so the ids that they share mean the same.
pub fn pen_for(recipe: Recipe) -> Pen { Pen.new(fnv.hash_64(sheets.describe(recipe))) }

pub fn draw_crowd(puzzle: Puzzle, edit pen: Pen) -> List<Html> {
  puzzle.crowd.map(look => pen.draw(portrait(look, puzzle.recipe.mode)))
}

// What a reader calls the figure at this place in the crowd.
pub fn number(place: Int) -> Int { place + 1 }

// Puts a figure in its place on the sheet, with its number below.
pub fn numbered(figure: Html, places: Layout, place: Int) -> Html {
  """
    <g class='figure' transform='{places.transform(place)}'>
    {figure}
    <text x='{art.width / 2}' y='{art.height + 14}' font-size='14'>{number(place)}</text></g>

    """
}

pub const sky_color = Color.haze

// A sky with a bank of snow for each row to stand on. Line art is clearer with nothing behind it.
pub fn snow(row_tops: [Int], scale: F64, mode: Mode) -> Html {
  if mode is :black_and_white { return "" }

  depth = F64(art.height - 22) * scale
  wave = body.width / 8
  drifts = "q{-wave / 2} -9 {-wave} 0" + " t{-wave} 0".repeat(7)
  var skies = List<Html>()
  for top in row_tops {
    edge = "M{body.left} {top + 8} q0 -12 12 -12 h{body.width - 24} q12 0 12 12"
    skies.push("<path d='{edge} v{(depth - 8.0).round()} {drifts} Z' fill='{sky_color.hex}'/>\n")
  }

  "{skies}"
}
