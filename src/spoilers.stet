// What spoils each impostor, and the notes that say so on a key and in a book's solutions.
import markup
import ./crowds { number }
import ./figures { Look, differences }
import ./parts { Feature, Part }
import ./puzzles { Puzzle }
import ./sheets { middle }

// An impostor has one part where the twins have another.
pub data Spoiler { has: Part, instead_of: Part }

fn spoilers(impostor: Look, twin: Look) -> List<Spoiler> {
  // Each one names two different parts that can be seen in the same place.
  claim every spoiler in result {
    spoiler.has != spoiler.instead_of and any feature: Feature {
      impostor.part(feature) == spoiler.has and twin.part(feature) == spoiler.instead_of
    }
  }

  // No difference is left out or named twice.
  claim result.size == differences(impostor, twin).size
  claim every at, feature in differences(impostor, twin) {
    impostor.part(feature) == result[at].has
  }

  differences(impostor, twin).map(feature => Spoiler {
    has: impostor.part(feature) else panic("a difference shows on both figures"),
    instead_of: twin.part(feature) else panic("a difference shows on both figures"),
  })
}

spec fn twins_show(puzzle: Puzzle, part: Part) -> Bool {
  puzzle.crowd[puzzle.twins.0].shows(part) and puzzle.crowd[puzzle.twins.1].shows(part)
}

pub fn spoilers_at(puzzle: Puzzle, place: Int) -> List<Spoiler> {
  // A reader who checks a note against the page finds each part where the note says, and not on the
  // other side.
  claim every spoiler in result {
    spoiler.has.feature == spoiler.instead_of.feature
      and puzzle.crowd[place].shows(spoiler.has)
      and not puzzle.crowd[place].shows(spoiler.instead_of)
      and twins_show(puzzle, spoiler.instead_of)
  }

  // The key never says that someone's skin is what's wrong with them.
  claim if puzzle.impostors().has(place) {
    every spoiler in result { spoiler.has.feature != :skin_color }
  }

  // Every difference is named, and only once.
  claim result.map(spoiler => spoiler.has.feature)
    == differences(puzzle.crowd[place], puzzle.crowd[puzzle.twins.0])

  spoilers(puzzle.crowd[place], puzzle.crowd[puzzle.twins.0])
}

pub const notes_title = "The closest impostors"

// Sets a note of two lines for each impostor. The heights are from one baseline to the next.
pub fn note_lines(puzzle: Puzzle, first_baseline: Int, note_height: Int, line_height: Int) -> Html {
  var lines = List<Html>()
  for row, place in puzzle.impostors() {
    (mistake, correction) = explain(place, spoilers_at(puzzle, place))
    y = first_baseline + row * note_height
    lines.push("<text x='{middle}' y='{y}'>{mistake}</text>\n")
    lines.push("<text x='{middle}' y='{y + line_height}' font-style='italic'>{correction}</text>\n")
  }

  "{lines}"
}

// Returns one sentence, in two lines.
pub fn explain(place: Int, found: [Spoiler]) -> (Text, Text) {
  (
    "Number {number(place)} has {in_words(found.map(spoiler => spoiler.has))},",
    "but the twins have {in_words(found.map(spoiler => spoiler.instead_of))}.",
  )
}

fn in_words(listed: [Part]) -> Text {
  var words = ""
  for at, part in listed {
    if at > 0 {
      words.add(if at == listed.size - 1 { " and " } else { ", " })
    }

    words.add(part.words)
  }

  words
}
