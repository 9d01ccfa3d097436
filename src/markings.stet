// How a key and a book's solutions mark the twins and their impostors.
import markup
import ./art { whole_figure }
import ./figures { Mode }
import ./puzzles { Puzzle }
import ./shapes { Color, Pen }
import ./spoilers { spoilers_at }

const circle_thickness = 6

// How far a twin's circle reaches above its figure, and how high it is, in the figure's units.
pub const circle_reach = whole_figure.y_radius + circle_thickness / 2 - whole_figure.y
pub const circle_height = 2 * whole_figure.y_radius + circle_thickness

pub fn twin_circle(transform: Str, mode: Mode) -> Html {
  "<g class='twin' transform='{transform}'>{ring(whole_figure, circle_thickness, mode)}</g>\n"
}

// Dims an impostor, except inside a ring around each of its mistakes.
pub fn spotlight(figure: Html, puzzle: Puzzle, place: Int, edit pen: Pen) -> Html {
  spots = spoilers_at(puzzle, place).map(spoiler => art.spot(spoiler.has.feature))
  details = spots.map(spot => pen.clip(figure, spot.outline()))
  rings = spots.map(spot => ring(spot, thickness: 2, puzzle.recipe.mode))
  "<g opacity='0.5'>{figure}</g>{details}<g stroke-dasharray='5 2'>{rings}</g>"
}

fn ring(spot: art.Spot, thickness: Int, mode: Mode) -> Html {
  color: Color = if mode is :color { :marker } else { :ink }
  "<g class='ring' stroke-width='{thickness}'>{spot.outline().element("none", color.hex)}</g>"
}
