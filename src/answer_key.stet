// The key: the same crowd, with the twins circled and each impostor's mistakes ringed and named.
import markup
import ./art
import ./crowds { number }
import ./figures { Look, Mode, differences }
import ./layout { body }
import ./papers { Paper }
import ./parts { Feature, Part }
import ./puzzles { Puzzle }
import ./shapes { Color, Pen }
import ./sheets { middle }

// An impostor has one part where the twins have another.
data Spoiler { has: Part, instead_of: Part }

fn spoilers(impostor: Look, twin: Look) -> List<Spoiler> {
  // Each one names two different parts that can be seen in the same place.
  claim every spoiler in result {
    spoiler.has != spoiler.instead_of and any feature: Feature {
      impostor.part(feature) == spoiler.has and twin.part(feature) == spoiler.instead_of
    }
  }

  // No difference is left out or named twice.
  claim result.size == differences(impostor, twin).size
  claim every at, feature in differences(impostor, twin) {
    impostor.part(feature) == result[at].has
  }

  differences(impostor, twin).map(feature => Spoiler {
    has: impostor.part(feature) else panic("a difference shows on both figures"),
    instead_of: twin.part(feature) else panic("a difference shows on both figures"),
  })
}

spec fn twins_show(puzzle: Puzzle, part: Part) -> Bool {
  puzzle.crowd[puzzle.twins.0].shows(part) and puzzle.crowd[puzzle.twins.1].shows(part)
}

fn spoilers_at(puzzle: Puzzle, place: Int) -> List<Spoiler> {
  // A reader who checks a note against the page finds each part where the note says, and not on the
  // other side.
  claim every spoiler in result {
    spoiler.has.feature == spoiler.instead_of.feature
      and puzzle.crowd[place].shows(spoiler.has)
      and not puzzle.crowd[place].shows(spoiler.instead_of)
      and twins_show(puzzle, spoiler.instead_of)
  }

  // The key never says that someone's skin is what's wrong with them.
  claim if puzzle.impostors().has(place) {
    every spoiler in result { spoiler.has.feature != :skin_color }
  }

  // Every difference is named, and only once.
  claim result.map(spoiler => spoiler.has.feature)
    == differences(puzzle.crowd[place], puzzle.crowd[puzzle.twins.0])

  spoilers(puzzle.crowd[place], puzzle.crowd[puzzle.twins.0])
}

const note_height = 46

pub fn key_page(puzzle: Puzzle, paper: Paper) -> Text {
  (first, second) = puzzle.twins
  impostors = puzzle.impostors()

  // The crowd stands as it does on the puzzle page, and is shrunk to make room for the notes.
  crowd_height = body.height - note_height * (impostors.size + 1)
  scale = (F64(crowd_height) / F64(body.height)).to_fixed(3)
  shrink = "translate({middle} {body.top}) scale({scale}) translate({-middle} {-body.top})"
  var pen = crowds.pen_for(puzzle.recipe)
  crowd: Html = "<g transform='{shrink}'>\n{marked_crowd(puzzle, edit pen)}</g>\n"

  answer = sheets.subtitle("The twins are {number(first)} and {number(second)}.")
  content = [crowd, notes(puzzle, top: body.top + crowd_height)]
  foot = sheets.recipe_foot(puzzle.recipe)
  sheets.framed(puzzle.recipe.mode, "The Answer", "{answer}\n{content}\n{foot}", pen, paper)
}

fn marked_crowd(puzzle: Puzzle, edit pen: Pen) -> Html {
  mode = puzzle.recipe.mode
  impostors = puzzle.impostors()
  places = layout.arrange(puzzle.recipe.size, body)
  var crowd = List<Html>(), circles = List<Html>()
  for place, drawing in crowds.draw_crowd(puzzle, edit pen) {
    var figure = drawing
    if place == puzzle.twins.0 or place == puzzle.twins.1 {
      circles.push(twin_circle(places.transform(place), mode))
    } else if impostors.has(place) {
      figure = spotlight(figure, puzzle, place, edit pen)
    } else {
      figure = "<g opacity='0.18'>{figure}</g>"
    }

    crowd.push(crowds.numbered(figure, places, place))
  }

  // The circles go behind the crowd, where they can't hide a detail or a number.
  "{circles}{crowd}"
}

pub const circle_thickness = 6

pub fn twin_circle(transform: Str, mode: Mode) -> Html {
  "<g class='twin' transform='{transform}'>{ring(art.whole_figure, circle_thickness, mode)}</g>\n"
}

// Dims an impostor, except inside a ring around each of its mistakes.
pub fn spotlight(figure: Html, puzzle: Puzzle, place: Int, edit pen: Pen) -> Html {
  spots = spoilers_at(puzzle, place).map(spoiler => art.spot(spoiler.has.feature))
  details = spots.map(spot => pen.clip(figure, spot.outline()))
  rings = spots.map(spot => ring(spot, thickness: 2, puzzle.recipe.mode))
  "<g opacity='0.5'>{figure}</g>{details}<g stroke-dasharray='5 2'>{rings}</g>"
}

fn ring(spot: art.Spot, thickness: Int, mode: Mode) -> Html {
  color: Color = if mode is :color { :marker } else { :ink }
  "<g class='ring' stroke-width='{thickness}'>{spot.outline().element("none", color.hex)}</g>"
}

// Long lists of parts need smaller letters to fit on a line.
fn note_font_size(mistakes: Int) -> Int {
  if mistakes <= 3 { 16 } else { 13 }
}

pub const notes_title = "The closest impostors"

fn notes(puzzle: Puzzle, top: Int) -> Html {
  var lines = List<Html>()
  for row, place in puzzle.impostors() {
    (mistake, correction) = note(puzzle, place)
    y = top + 12 + note_height * (row + 1)
    lines.push("<text x='{middle}' y='{y}'>{mistake}</text>\n")
    lines.push("<text x='{middle}' y='{y + 19}' font-style='italic'>{correction}</text>\n")
  }

  """
    <text x='{middle}' y='{top + 28}' font-size='20' font-weight='bold'>{notes_title}</text>
    <g font-size='{note_font_size(puzzle.recipe.differences)}'>
    {lines}</g>
    """
}

pub fn note(puzzle: Puzzle, place: Int) -> (Text, Text) {
  explain(place, spoilers_at(puzzle, place))
}

// Returns one sentence, in two lines.
fn explain(place: Int, found: [Spoiler]) -> (Text, Text) {
  (
    "Number {number(place)} has {in_words(found.map(spoiler => spoiler.has))},",
    "but the twins have {in_words(found.map(spoiler => spoiler.instead_of))}.",
  )
}

fn in_words(listed: [Part]) -> Text {
  var words = ""
  for at, part in listed {
    if at > 0 {
      words.add(if at == listed.size - 1 { " and " } else { ", " })
    }

    words.add(part.words)
  }

  words
}
