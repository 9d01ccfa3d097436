// Pins what readers may already have in print. If one of these fails, a recipe no longer gives what
// it did, so take a new hash only when that's the purpose of the change.
import fnv
import ./answer_key { key_page }
import ./books { Plan, make_book }
import ./casting { make_puzzle }
import ./pages { book_page, puzzle_page }
import ./puzzles { Recipe }
import ./solutions { solutions_sheet }

// Each hash covers the parts that show in the crowds of seeds 0 to 49, however they're drawn.
test "a recipe keeps its crowd, in the same order, so that a printed page keeps its answer" {
  pins: List<(Recipe, u64)> = [
    (Recipe { seed: 0 }, 0x8a214db736423023),
    (Recipe { seed: 0, size: 12 }, 0x0f64de772f99dfad),
    (Recipe { seed: 0, size: 13, differences: 3, mode: :black_and_white }, 0x934c6feed757a48d),
    (Recipe { seed: 0, size: 20, mode: :black_and_white }, 0x7cc206e8d67b8d84),
  ]

  (options, hash) = each(pins)
  var crowds = ""
  for seed in 0..50 {
    for look in make_puzzle(Recipe { ..options, seed: u64(seed) }).crowd {
      crowds.add("{look.parts()}\n")
    }
  }

  expect fnv.hash_64(crowds) == hash
}

// A save knows a key or a solutions sheet by its bytes, and only then leaves its pages in place. So
// these two pins cover whole sheets. Other tests tie each A5 sheet to the A4 one.
test "a page and its key stay the same to the byte" {
  pins: List<(Recipe, u64)> = [
    (Recipe { seed: 7 }, 0xa8c01136e6f35d19),
    (Recipe { seed: 5, size: 120, differences: 5 }, 0xfa0b1f3ac72ab339),
    (Recipe { seed: 8, size: 15, differences: 3, mode: :black_and_white }, 0x5f56a5258ea3d122),
  ]

  (recipe, hash) = each(pins)
  puzzle = make_puzzle(recipe)
  expect fnv.hash_64(puzzle_page(puzzle, :a4) + key_page(puzzle, :a4)) == hash
}

test "a book's pages and solutions stay the same to the byte" {
  pins: List<(Plan, u64)> = [
    (Plan { seed: 7, size: 4, figures: (12, 40), differences: (3, 1) }, 0xac63a456e732fd94),
    (
      Plan { seed: 8, size: 2, figures: (15, 120), differences: (5, 2), mode: :black_and_white },
      0x8847d1b709ff3cc0,
    ),
  ]

  (plan, hash) = each(pins)
  book = make_book(plan)
  pages = List.filled_by(plan.size, at => book_page(book, at + 1, :a4))
  answers = List.filled_by(plan.solution_sheets(), at => solutions_sheet(book, at + 1, :a4))
  expect fnv.hash_64((pages + answers).join("")) == hash
}
