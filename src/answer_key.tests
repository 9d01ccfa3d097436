import ./canvas { changed_pixels, paint }
import ./casting { make_puzzle }
import ./figures { Figure, distance }
import ./portraits { portrait }
import ./puzzles { Recipe }
import ./reading { between, figures_on, is_black_and_white, tags_pair_up }

fn explanation(impostor: [Part], twin: [Part], mode: Mode = :color) -> (Text, Text) {
  explain(4, spoilers(Figure.wearing(impostor).look(mode), Figure.wearing(twin).look(mode)))
}

test "a note names the impostor's parts, and then the twins'" {
  expect explanation([:skates], [:boots]) == ("Number 5 has skates,", "but the twins have boots.")
  expect explanation([:blue_coat, :wink, :crown], [])
    == (
      "Number 5 has a crown, a wink and a blue coat,",
      "but the twins have a top hat, open eyes and a red coat.",
    )
}

test "a note never names a covered detail, or a color that isn't printed" {
  expect explanation([:dark_glasses, :wink, :blue_coat], [], :black_and_white)
    == ("Number 5 has dark glasses,", "but the twins have no glasses.")
}

test "the key shows the page's crowd, and marks the twins and whoever is closest to them" {
  recipe = Recipe {
    seed: 5,
    size: each(12, 40, 120),
    differences: each(1, 5),
    mode: each(Mode.all),
  }

  puzzle = make_puzzle(recipe)
  key = key_page(puzzle)
  expect tags_pair_up(key)

  on_page = figures_on(sheets.puzzle_page(puzzle))
  on_key = figures_on(key)
  expect on_key.size == on_page.size

  var twins = List<Int>()
  for place, figure in on_key {
    drawing = on_page[place].drawing
    expect figure.drawing.contains(drawing) and figure.caption == on_page[place].caption

    is_twin = on_page.count(other => other.drawing == drawing) == 2
    expect key.contains("class='twin' transform='{figure.transform}'") == is_twin
    if is_twin { twins.push(place + 1) }

    is_impostor = distance(puzzle.crowd[place], puzzle.crowd[puzzle.twins.1]) == recipe.differences
    expect figure.drawing.count("class='ring'") == Int(is_impostor) * recipe.differences
    (mistake, correction) = explain(place, spoilers_at(puzzle, place))
    expect key.contains(">Number {place + 1} has") == is_impostor
    if is_impostor { expect key.contains(mistake) and key.contains(correction) }
  }

  expect key.contains("The twins are {twins[0]} and {twins[1]}.")
  expect is_black_and_white(key) == (recipe.mode is :black_and_white)
}

test "a ring goes around most of what changed" {
  feature = each(Feature.all)
  pictures = [each(feature.parts()), each(feature.parts())].map(part => {
    paint(portrait(Figure.wearing([part]).look(:color), :color))
  })

  changed = changed_pixels(pictures[0], pictures[1])
  spot = art.spot(feature)
  ringed = changed.count(((x, y)) => {
    across = F64(x - art.width / 2) / F64(spot.x_radius)
    down = F64(y - spot.y) / F64(spot.y_radius)
    across * across + down * down <= 1.0
  })

  expect ringed * 4 >= changed.size * 3
}

// Works out, without the key's code, which parts one figure has where the other shows another.
fn parts_unlike(look: Look, other: Look) -> List<Part> {
  look.parts().filter(part => other.part(part.feature) is some(theirs) and theirs != part)
}

fn parts_named(list: Str) -> List<Part> {
  list.replace(" and ", ", ").split_text(", ").map(words => {
    Part.all.first_where(part => part.words == words) else panic("no part has this name")
  })
}

test "each note on a key names the impostor's own parts, and then the twins'" (recipe: Recipe) {
  puzzle = make_puzzle(recipe)
  key = key_page(puzzle)
  twin = puzzle.crowd[puzzle.twins.1]
  expect key.count(">Number ") == puzzle.impostors().size
  for place in puzzle.impostors() {
    impostor = puzzle.crowd[place]
    note = between(key, ">Number {place + 1} ", ".</text>") + "."
    expect parts_named(between(note, "has ", ",<")) == parts_unlike(impostor, twin)
    expect parts_named(between(note, ">but the twins have ", ".")) == parts_unlike(twin, impostor)
  }
}
