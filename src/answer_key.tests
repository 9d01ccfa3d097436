import ./art
import ./canvas { can_tell_apart, changed_pixels, paint }
import ./casting { make_puzzle }
import ./figures { Figure, Look, Mode, distance }
import ./pages { puzzle_page }
import ./parts { Feature, Part }
import ./portraits { portrait }
import ./puzzles { Recipe }
import ./reading {
  between, box_of, expect_nothing_hidden, figure_marks, figures_on, is_black_and_white, shapes_of,
  reduced_to_a5, tags_pair_up,
}
import ./shapes { Color }
import ./spoilers { Spoiler, explain, spoilers_at }
import ./viewer { marks_on }

test "the key shows the page's crowd, and marks the twins and whoever is closest to them" {
  recipe = Recipe {
    seed: 5,
    size: each(12, 40, 120),
    differences: each(1, 5),
    mode: each(Mode.all),
  }

  puzzle = make_puzzle(recipe)
  key = key_page(puzzle, :a4)
  expect tags_pair_up(key)

  on_page = figures_on(puzzle_page(puzzle, :a4))
  on_key = figures_on(key)
  expect on_key.size == on_page.size

  var twins = List<Int>()
  for place, figure in on_key {
    drawing = on_page[place].drawing
    expect figure.drawing.contains(drawing) and figure.caption == on_page[place].caption

    is_twin = on_page.count(other => other.drawing == drawing) == 2
    expect key.contains("class='twin' transform='{figure.transform}'") == is_twin
    if is_twin { twins.push(place + 1) }

    is_impostor = distance(puzzle.crowd[place], puzzle.crowd[puzzle.twins.1]) == recipe.differences
    expect figure.drawing.count("class='ring'") == Int(is_impostor) * recipe.differences
    (mistake, correction) = explain(place, spoilers_at(puzzle, place))
    expect key.contains(">Number {place + 1} has") == is_impostor
    if is_impostor { expect key.contains(mistake) and key.contains(correction) }
  }

  expect key.contains("The twins are {twins[0]} and {twins[1]}.")
  expect is_black_and_white(key) == (recipe.mode is :black_and_white)
}

fn is_inside(spot: art.Spot, pixel: (Int, Int)) -> Bool {
  across = F64(pixel.0 - art.width / 2) / F64(spot.x_radius)
  down = F64(pixel.1 - spot.y) / F64(spot.y_radius)
  across * across + down * down <= 1.0
}

test "whichever other part is worn, a ring goes around most of what changed, and not much more" {
  set_time_limit(120s)
  feature = each(Feature.all)
  spot = art.spot(feature)
  expect spot.outline() == :oval(art.width / 2, spot.y, spot.x_radius, spot.y_radius)

  var top = art.height, bottom = 0
  for other in Part.all {
    if other.covers == feature { continue }
    pictures = feature.parts().map(part => {
      paint(portrait(Figure.wearing([other, part]).look(:color), :color))
    })

    for at, picture in pictures {
      for earlier in pictures[..at] {
        changed = changed_pixels(earlier, picture)
        expect changed.count(pixel => is_inside(spot, pixel)) * 4 >= changed.size * 3
        top = min(top, changed[0].1)
        bottom = max(bottom, changed[changed.size - 1].1)
      }
    }
  }

  margin = art.height / 10
  expect top - margin <= spot.y - spot.y_radius and spot.y + spot.y_radius <= bottom + margin
}

// Works out, without the key's code, which parts one figure has where the other shows another.
fn parts_unlike(look: Look, other: Look) -> List<Part> {
  look.parts().filter(part => other.part(part.feature) is some(theirs) and theirs != part)
}

fn parts_named(list: Str) -> List<Part> {
  list.replace(" and ", ", ").split_text(", ").map(words => {
    Part.all.first_where(part => part.words == words) else panic("no part has this name")
  })
}

test "each note on a key names the impostor's own parts, and then the twins'" (recipe: Recipe) {
  puzzle = make_puzzle(recipe)
  key = key_page(puzzle, :a4)
  twin = puzzle.crowd[puzzle.twins.1]
  expect key.count(">Number ") == puzzle.impostors().size
  for place in puzzle.impostors() {
    impostor = puzzle.crowd[place]
    note = between(key, ">Number {place + 1} ", ".</text>") + "."
    expect parts_named(between(note, "has ", ",<")) == parts_unlike(impostor, twin)
    expect parts_named(between(note, ">but the twins have ", ".")) == parts_unlike(twin, impostor)
  }
}

test "a key rings and lights up each impostor's mistakes, and nothing else" (recipe: Recipe) {
  puzzle = make_puzzle(recipe)
  twin = puzzle.crowd[puzzle.twins.1]
  printed = figure_marks(marks_on(key_page(puzzle, :a4)))
  for place, look in puzzle.crowd {
    mistakes = parts_unlike(look, twin)
    is_impostor = mistakes.size == recipe.differences
    spots = if is_impostor { mistakes.map(part => art.spot(part.feature).outline()) } else { [] }
    rings = printed[place].filter(mark => mark.style.classes.has("ring"))
    expect rings.map(mark => mark.form) == spots.map(spot => viewer.Form.shape(spot))
    expect rings.all(mark => is_clear_ring(mark))

    // The whole figure is painted once, and then again inside each ring.
    drawing = portrait(look, recipe.mode)
    layers = printed[place][..printed[place].size - rings.size - 1].chunks(drawing.size).list()
    expect layers.size == 1 + spots.size and shapes_of(layers[0]) == drawing
    expect layers[0].all(mark => (mark.style.opacity == 1.0) == (look == twin))
    expect layers[0].all(mark => mark.style.opacity > 0.1)
    for at, spot in spots {
      expect layers[at + 1].map(mark => mark.form) == layers[0].map(mark => mark.form)
      expect layers[at + 1].all(mark => mark.style.clips.has(spot) and mark.style.opacity == 1.0)
    }
  }
}

test "a key circles each twin alone, and its notes fit below the crowd" (recipe: Recipe) {
  puzzle = make_puzzle(recipe)
  marks = marks_on(key_page(puzzle, :a4))
  expect_nothing_hidden(marks)

  circles = marks.filter(mark => mark.style.classes.has("twin"))
  expect circles.size == 2 and circles.all(mark => is_clear_ring(mark))
  for place, figure in figure_marks(marks) {
    expect circles[0].bounds().holds(box_of(figure)) == (place == puzzle.twins.0)
    expect circles[1].bounds().holds(box_of(figure)) == (place == puzzle.twins.1)
  }
}

// A document may hold any pages and keys, even those of recipes that differ in just one option.
test "an id never means two things, whichever sheets are put together" (a: Recipe, b: Recipe) {
  set_time_limit(120s)
  other = each(
    Recipe { ..a, seed: b.seed },
    Recipe { ..a, size: b.size },
    Recipe { ..a, differences: b.differences },
    Recipe { ..a, mode: b.mode },
  )

  both = [make_puzzle(a), make_puzzle(other)]
  reading.expect_ids_to_agree(both.flat_map(puzzle => [
    puzzle_page(puzzle, :a4),
    key_page(puzzle, :a4),
  ]))
}

// A ring has to show on white paper, and mustn't hide what's inside it.
fn is_clear_ring(mark: viewer.Mark) -> Bool {
  style = mark.style
  Color.all.any(color => color.hex == style.stroke and can_tell_apart(color, :white))
    and style.stroke_width >= shapes.line_width
    and style.opacity == 1.0
    and style.fill == "none"
}

test "the longest note there could be fits on the paper" {
  mistakes = each(1..=5)
  wordiest = Part.all.sorted_by(part => -part.words.size)
  (first, second) =
    explain(119, wordiest[..mistakes].map(part => Spoiler { has: part, instead_of: part }))
  letters = max(first.size, second.size)
  expect F64(letters * note_font_size(mistakes)) * viewer.letter_width < viewer.a4.right
}

test "on A5, a page and its key are the A4 ones, reduced" (recipe: Recipe) {
  puzzle = make_puzzle(recipe)
  expect key_page(puzzle, :a5) == reduced_to_a5(key_page(puzzle, :a4))
  if recipe.size <= Paper.a5.max_figures {
    expect puzzle_page(puzzle, :a5) == reduced_to_a5(puzzle_page(puzzle, :a4))
  }
}
