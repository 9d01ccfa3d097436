import ./books { Plan, make_book, plan_up_to }
import ./canvas { can_tell_apart }
import ./casting { make_puzzle }
import ./crowds { sky_color }
import ./figures { Mode }
import ./portraits { portrait }
import ./puzzles { Recipe }
import ./reading {
  between, box_of, expect_nothing_hidden, figure_marks, figures_on, is_black_and_white, shapes_of,
  tags_pair_up,
}
import ./viewer { marks_on }

test "the page numbers every figure, and draws only the twins alike" {
  recipe = Recipe { seed: 3, size: each(12, 40, 57), differences: each(1, 4), mode: each(Mode.all) }
  puzzle = make_puzzle(recipe)
  page = puzzle_page(puzzle, :a4)
  expect tags_pair_up(page)
  expect page.contains(">Only two of these {recipe.size} gift bearers ")

  printed = figures_on(page)
  expect printed.size == recipe.size
  for j, figure in printed {
    expect figure.caption == "{j + 1}"
    for i in 0..j {
      expect (printed[i].drawing == figure.drawing) == ((i, j) == puzzle.twins)
    }
  }
}

test "a viewer paints each figure's portrait, with every pattern clipped" (recipe: Recipe) {
  puzzle = make_puzzle(recipe)
  printed = figure_marks(marks_on(puzzle_page(puzzle, :a4)))
  expect printed.size == recipe.size
  for place, marks in printed {
    expect shapes_of(marks) == portrait(puzzle.crowd[place], recipe.mode)
    expect marks.all(mark => mark.style.opacity == 1.0)
  }
}

test "a page keeps its patterns when it follows another in one document" {
  first = puzzle_page(make_puzzle(Recipe { seed: 1, size: 12, mode: :black_and_white }), :a4)
  puzzle = make_puzzle(Recipe { seed: 2, size: 12, mode: :black_and_white })
  for place, marks in figure_marks(marks_on(puzzle_page(puzzle, :a4), after: first)) {
    expect shapes_of(marks) == portrait(puzzle.crowd[place], :black_and_white)
  }
}

test "on a page of any size, each figure is uncovered, large enough and above its number" {
  set_time_limit(120s)
  size = each(12..=120)
  marks = marks_on(puzzle_page(make_puzzle(Recipe { seed: 3, size }), :a4))
  expect_nothing_hidden(marks)

  printed = figure_marks(marks)
  expect printed.size == size
  for place, figure in printed {
    transform = figure[0].style.transform
    expect transform.x_scale == transform.y_scale and transform.x_scale >= reading.smallest_scale

    caption = figure[figure.size - 1]
    expect caption.form is :words(text, _, _) and text == "{place + 1}"

    (box, label) = (box_of(figure), caption.bounds())
    expect box.left < label.left and label.right < box.right
    expect box.bottom <= label.top < box.bottom + viewer.units_per_mm * 2.0
  }
}

test "on either paper, every crowd that it takes is as large as the pixel tests allow for" {
  set_time_limit(120s)
  paper = each(Paper.all)
  page = puzzle_page(make_puzzle(Recipe { seed: 3, size: each(12..=paper.max_figures) }), paper)
  expect reading.figure_unit_mm(page) >= reading.smallest_unit_mm
}

// Where a page shows its figures, measured from its SVG alone.
type Standing { lefts: List<Int>, rows: List<Int>, column_spacing: Int }

fn Standing.new(page: Str) -> Standing {
  corners = figures_on(page).map(figure => {
    numbers = between(figure.transform, "translate(", ")").words()
    [x, y] = numbers.map(word => word.to_int() else panic("not a number")) else panic("not a place")
    (x, y)
  })

  tops = Set.of(corners.map(corner => corner.1)).keys().sorted()
  Standing {
    lefts: corners.map(corner => corner.0),
    rows: corners.map(corner => tops.find(corner.1) else panic("every top is listed")),
    column_spacing: corners[1].0 - corners[0].0,
  }
}

// The figures are all one size, so their centers are as far apart as their left edges.
fn Standing.is_right_above(self, upper: Int, lower: Int) -> Bool {
  @rows[lower] == @rows[upper] + 1 and (@lefts[upper] - @lefts[lower]).abs() < @column_spacing
}

test "on a page of any size, the stacked figures are just those that a reader sees that way" {
  set_time_limit(120s)
  size = each(12..=120)
  standing = Standing.new(puzzle_page(make_puzzle(Recipe { seed: 3, size }), :a4))
  places = layout.arrange(size, body)
  for j in 0..size {
    for i in 0..j {
      expect places.are_stacked(i, j) == standing.is_right_above(i, j)
    }
  }
}

test "no page shows its twins side by side, or one above the other" (recipe: Recipe) {
  page = puzzle_page(make_puzzle(recipe), :a4)
  printed = figures_on(page)
  standing = Standing.new(page)
  for j, figure in printed {
    for i in 0..j {
      if printed[i].drawing == figure.drawing {
        expect j != i + 1 and not standing.is_right_above(i, j)
      }
    }
  }
}

test "the sky has the color that the pixel tests allow for, and lines show against it" {
  marks = marks_on(puzzle_page(make_puzzle(Recipe { seed: 3 }), :a4))
  backdrop = marks.filter(mark => {
    mark.form is :shape(_) and mark.style.classes == [] and mark.style.stroke == "none"
  })

  expect backdrop[0].bounds() == viewer.a4 and backdrop[0].style.fill == "#ffffff"
  expect backdrop[1..].all(mark => mark.style.fill == sky_color.hex)
  expect can_tell_apart(sky_color, :ink)
}

test "a black-and-white page has no color, and no gray" {
  mode = each(Mode.all)
  page = puzzle_page(make_puzzle(Recipe { seed: u64(each(0..5)), mode }), :a4)
  expect is_black_and_white(page) == (mode is :black_and_white)
  expect not page.contains("opacity")
}

test "a book's page is the single page, with only its number and options at the foot" (
  recipe: Recipe,
) {
  set_time_limit(120s)
  plan = plan_up_to(recipe, size: 2)
  page = book_page(make_book(plan), 2, :a4)
  single = puzzle_page(make_puzzle(plan.recipe(2)), :a4)
  expect page.lines().filter(line => not line.contains(">Puzzle ") and not line.contains(">-s "))
    == single.lines().filter(line => not line.contains(">Puzzle "))
  expect page.count(">Puzzle ") == 1 and between(page, ">Puzzle ", "<") == "2"
  expect page.count(">-s ") == 1
}

test "a book's page has a large number and small options, clear of a crowd of any size" {
  set_time_limit(120s)
  size = each(12..=120)
  marks = marks_on(book_page(make_book(Plan { seed: 3, size: 2, figures: (12, size) }), 2, :a4))
  expect_nothing_hidden(marks)

  foot = marks.last_items(2)
  expect reading.words_in(foot) == ["Puzzle 2", "-s 302 -n {size} -d 1"]
  expect foot[0].style.font_size >= 6.0 * viewer.units_per_mm
  expect foot[1].style.font_size == 3.0 * viewer.units_per_mm
  expect foot.all(line => line.bounds().top >= F64(body.top + body.height))
}
