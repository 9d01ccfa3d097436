import ./answer_key { key_page }
import ./books { Plan, make_book, plan_up_to }
import ./canvas { can_tell_apart }
import ./casting
import ./command_line
import ./figures { Mode }
import ./pages { book_page }
import ./parts { Feature }
import ./puzzles { Recipe }
import ./reading {
  answers_on, box_of, figure_marks, is_black_and_white, reduced_to_a5, tags_pair_up, twins_on,
  words_in,
}
import ./viewer { Bounds, Mark, Style, a4, marks_on, units_per_mm }

// Returns how a figure is painted, wherever it stands and without its number.
fn picture(figure: [Mark]) -> List<Mark> {
  figure[..figure.size - 1].map(mark => {
    style = Style { ..mark.style, transform: viewer.Transform {}, font_size: 0.0, classes: [] }
    Mark { form: mark.form, style }
  })
}

fn expect_true_answer(marks: [Mark], book: Book, puzzle_number: Int) {
  twins = twins_on(book_page(book, puzzle_number, :a4))
  key = marks_on(key_page(casting.make_puzzle(book.plan.recipe(puzzle_number)), :a4))

  // The key's notes come between its last figure's number and its foot.
  key_words = words_in(key.filter(mark => not mark.style.classes.has("figure")))
  key_notes = key_words[2..key_words.size - 1]
  impostors = key_notes.filter_map(line => (try line.strip_prefix("Number ")).cut(' ').0.to_int())
  shown = twins + impostors
  heading: List<Text> = [
    "Puzzle {puzzle_number}: the twins are {twins[0]} and {twins[1]}.",
    command_line.options_for(book.plan.recipe(puzzle_number)),
  ]
  expect words_in(marks) == heading + shown.map(caption => "{caption}") + key_notes

  circles = marks.filter(mark => mark.style.classes.has("twin"))
  expect circles.size == 2
  on_key = figure_marks(key)
  for at, figure in figure_marks(marks) {
    expect picture(figure) == picture(on_key[shown[at] - 1])
    for twin, circle in circles { expect circle.bounds().holds(box_of(figure)) == (at == twin) }
  }
}

test "each answer has its page's twins, and its key's impostors, rings and notes" (last: Recipe) {
  set_time_limit(120s)
  book = make_book(plan_up_to(last, size: 4))
  (full, rest) =
    (answers_on(solutions_sheet(book, 1, :a4)), answers_on(solutions_sheet(book, 2, :a4)))
  expect full.size == 3 and rest.size == 1
  for at, marks in full + rest { expect_true_answer(marks, book, at + 1) }
}

// Returns all that a figure takes up, with any rings, and with the circle if it's a twin.
fn room_for(figure: [Mark], circles: [Mark]) -> Bounds {
  var room = box_of(figure)
  rings = figure.filter(mark => mark.style.classes.has("ring"))
  for ring in rings + circles.filter(circle => circle.bounds().holds(box_of(figure))) {
    (line, edge) = (ring.bounds(), ring.style.stroke_width * ring.style.transform.x_scale / 2.0)
    room = Bounds {
      left: min(room.left, line.left - edge),
      top: min(room.top, line.top - edge),
      right: max(room.right, line.right + edge),
      bottom: max(room.bottom, line.bottom + edge),
    }
  }

  room
}

// A printer can't reach the paper's edge.
const margin = 5.0 * units_per_mm

const printable = Bounds {
  left: margin,
  top: margin,
  right: a4.right - margin,
  bottom: a4.bottom - margin,
}

fn expect_clear_sheet(sheet: Str) {
  expect tags_pair_up(sheet)
  marks = marks_on(sheet)
  expect words_in(marks)[0] == "Solutions"

  lines = marks.filter(mark => mark.form is :words(_, _, _))
  for line in lines {
    expect line.style.font_size * line.style.transform.y_scale >= 3.0 * units_per_mm
    expect line.style.fill == "#000000" and line.style.opacity == 1.0
  }

  circles = marks.filter(mark => mark.style.classes.has("twin"))
  var boxes = lines.map(line => line.bounds())
  for figure in figure_marks(marks) {
    transform = figure[0].style.transform
    expect transform.x_scale == transform.y_scale
    expect transform.x_scale >= layout.arrange(120, body).scale

    (box, label) = (box_of(figure), figure[figure.size - 1].bounds())
    expect box.left < label.left and label.right < box.right
    expect box.bottom <= label.top < box.bottom + units_per_mm * 6.0
    boxes.push(room_for(figure, circles))
  }

  for at, box in boxes {
    expect printable.holds(box)
    expect boxes[..at].filter(other => other.overlaps(box)) == []
  }
}

test "on any sheet, figures and type are large enough, and nothing collides" (last: Recipe) {
  set_time_limit(120s)
  book = make_book(plan_up_to(last, size: 4))
  for sheet_number in 1..=2 { expect_clear_sheet(solutions_sheet(book, sheet_number, :a4)) }
}

test "a sheet has room for three answers with six impostors of five differences" {
  plan = Plan { seed: 295, size: 3, figures: (24, 24), differences: (5, 5), mode: :black_and_white }
  book = make_book(plan)
  sheet = solutions_sheet(book, 1, :a4)
  expect sheet.count(">Number ") == 3 * 6
  expect_clear_sheet(sheet)
  for at, marks in answers_on(sheet) { expect_true_answer(marks, book, at + 1) }
}

test "the longest options fit beside an answer's heading, and beside a page's number" {
  book =
    make_book(Plan { seed: books.max_seed, size: 12, figures: (120, 120), mode: :black_and_white })

  sheet = solutions_sheet(book, 4, :a4)
  expect_clear_sheet(sheet)

  // No puzzle's number or twins could be longer than these.
  for (marks, longest) in [
    (answers_on(sheet)[2][..2], "Puzzle 99: the twins are 118 and 120."),
    (marks_on(book_page(book, 12, :a4)).last_items(2), "Puzzle 99"),
  ] {
    :words(_, x, y) = marks[0].form else panic("there's no heading")
    heading = Mark { ..marks[0], form: :words(longest, x, y) }
    expect marks[1].form is :words(text, _, baseline)
      and text == "-s 99999999912 -n 120 -d 1 -b"
      and baseline == y
    expect heading.bounds().right + 5.0 * units_per_mm < marks[1].bounds().left
    expect printable.holds(marks[1].bounds())
  }
}

test "the longest note there could be fits between the margins" {
  wordiest = Feature.all.map(feature => feature.parts().map(part => part.words.size).sorted())
  longest = wordiest.map(sizes => sizes[sizes.size - 1]).sorted().last_items(5).sum()
  letters = longest + "but the twins have , , ,  and .".size
  expect F64(letters * font_size) * viewer.letter_width <= F64(body.width)
}

test "solutions are in color just when their book is, and rings show against the sky" {
  mode = each(Mode.all)
  sheet = solutions_sheet(make_book(Plan { seed: 7, size: 2, mode }), 1, :a4)
  expect is_black_and_white(sheet) == (mode is :black_and_white)
  expect can_tell_apart(:marker, crowds.sky_color)
}

test "an id never means two things, whichever books, pages and keys are put together" {
  plan = Plan { seed: 7, size: 4, figures: (12, 15) }
  plans = [
    plan,
    Plan { ..plan, size: 2 },
    Plan { ..plan, figures: (12, 40) },
    Plan { ..plan, differences: (2, 1) },
    Plan { ..plan, mode: :black_and_white },
  ]

  var printed = List<Text>()
  for book in plans.map(each_plan => make_book(each_plan)) {
    for sheet_number in 1..=book.plan.solution_sheets() {
      printed.push(solutions_sheet(book, sheet_number, :a4))
    }

    for puzzle_number in 1..=book.plan.size {
      printed.extend([
        book_page(book, puzzle_number, :a4),
        key_page(book.puzzle(puzzle_number), :a4),
      ])
    }
  }

  reading.expect_ids_to_agree(printed)
}

test "on A5, a book's pages and solutions are the A4 ones, reduced" (last: Recipe) {
  set_time_limit(120s)
  book = make_book(plan_up_to(last, size: 4))
  for page in 1..=4 {
    if book.plan.recipe(page).size > Paper.a5.max_figures { continue }
    expect book_page(book, page, :a5) == reduced_to_a5(book_page(book, page, :a4))
  }

  for sheet_number in 1..=2 {
    expect solutions_sheet(book, sheet_number, :a5)
      == reduced_to_a5(solutions_sheet(book, sheet_number, :a4))
  }
}
