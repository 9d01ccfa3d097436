// The names that puzzles and books are saved under. Each gives all that chooses its puzzle or its
// book, and the paper, so that no two share a name.
import ./books { Plan }
import ./figures { Mode }
import ./papers { Paper }
import ./puzzles { Recipe, default_differences, default_figures }
import ./spans { Span }

pub fn page_name(recipe: Recipe, paper: Paper) -> Text { "{puzzle_stem(recipe, paper)}.svg" }

pub fn key_name(recipe: Recipe, paper: Paper) -> Text { "{puzzle_stem(recipe, paper)}-key.svg" }

fn puzzle_stem(recipe: Recipe, paper: Paper) -> Text {
  (figures, differences) = (Span { first: recipe.size }, Span { first: recipe.differences })
  "twins-{recipe.seed}{options_suffix(figures, differences, recipe.mode, paper)}"
}

pub fn book_folder_name(plan: Plan, paper: Paper) -> Text {
  (figures, differences) = (Span.between(plan.figures), Span.between(plan.differences))
  "twins-{plan.seed}-book{plan.size}{options_suffix(figures, differences, plan.mode, paper)}"
}

// Gives each option that isn't the default.
fn options_suffix(figures: Span, differences: Span, mode: Mode, paper: Paper) -> Text {
  var suffix = ""
  if figures != Span { first: default_figures } { suffix.add("-n{figures}") }
  if differences != Span { first: default_differences } { suffix.add("-d{differences}") }
  if mode is :black_and_white { suffix.add("-b") }
  if paper is not :a4 { suffix.add("-{paper}") }
  suffix
}

// These two are inside a book's folder.
pub fn book_page_name(puzzle_number: Int) -> Text { "puzzle-{puzzle_number.zero_pad(2)}.svg" }

pub fn solutions_name(sheet_number: Int) -> Text { "solutions-{sheet_number.zero_pad(2)}.svg" }
