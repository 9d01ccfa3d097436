// What makes a puzzle fair. Only `Puzzle.checked` can make a Puzzle, so the search that proposes
// crowds doesn't have to be trusted.
import ./figures { Figure, Look, Mode, distance }
import ./layout
import ./parts { Part }

pub const min_figures = 12
pub const max_figures = 120
pub const default_figures = 40

pub const min_differences = 1
pub const max_differences = 5
pub const default_differences = 1

pub type CrowdSize = Int where min_figures <= it <= max_figures
pub type Differences = Int where min_differences <= it <= max_differences

pub data Recipe {
  seed: u64,
  size: CrowdSize = default_figures,
  differences: Differences = default_differences,
  mode: Mode = :color,
}

// An impostor is a near match of the twins. The key has room to explain this many.
pub const max_impostors = 6
const min_impostors = 3

// `twins` holds their two places in `crowd`, which is in reading order.
pub type Puzzle {
  pub readonly recipe: Recipe,
  pub readonly crowd: List<Look>,
  pub readonly twins: (Int, Int),
}
  claim @crowd.size == @recipe.size and 0 <= @twins.0 < @twins.1 < @crowd.size
  // The twins don't stand side by side, or one above the other.
  claim @twins.1 - @twins.0 > 1
  claim not layout.arrange(@recipe.size, layout.body).are_stacked(@twins.0, @twins.1)
  // The twins look the same, and any other two figures have at least the chosen differences.
  claim @crowd[@twins.0] == @crowd[@twins.1]
  claim are_apart(@crowd, @twins, @recipe.differences)
  // Everyone has a near match with the same skin, even the twins.
  claim every look in @crowd {
    any other in @crowd {
      distance(look, other) == @recipe.differences
        and look.part(:skin_color) == other.part(:skin_color)
    }
  }
  // No impostor is told from the twins by its skin.
  claim every other in @crowd {
    if distance(@crowd[@twins.0], other) == @recipe.differences {
      other.part(:skin_color) == @crowd[@twins.0].part(:skin_color)
    }
  }
  claim 3 <= @crowd.count(other => distance(@crowd[@twins.0], other) == @recipe.differences) <= 6
  // A part that shows at all shows on at least four figures, and on at least one in eight.
  claim every part: Part { is_absent_or_common(@crowd, part) }
  // A black-and-white page shows no colors.
  claim every part: Part {
    if @recipe.mode is :black_and_white and part.feature.is_color { wearers(@crowd, part) == 0 }
  }

spec fn are_apart(crowd: [Look], twins: (Int, Int), differences: Int) -> Bool {
  every j in 0..crowd.size {
    every i in 0..j {
      (i, j) == twins or distance(crowd[i], crowd[j]) >= differences
    }
  }
}

spec fn wearers(crowd: [Look], part: Part) -> Int {
  crowd.count(look => look.part(part.feature) == part)
}

spec fn is_absent_or_common(crowd: [Look], part: Part) -> Bool {
  count = wearers(crowd, part)
  count == 0 or (count >= 4 and count * 8 >= crowd.size)
}

// A reader who finds two figures that look the same has always found the pair that the key gives.
pub proof fn has_one_answer(puzzle: Puzzle, i: Int, j: Int) {
  require 0 <= i < j < puzzle.crowd.size

  claim (puzzle.crowd[i] == puzzle.crowd[j]) == ((i, j) == puzzle.twins)

  // Any other pair has a difference, and equal looks have none.
  apart = distance(puzzle.crowd[i], puzzle.crowd[j])
  prove (i, j) == puzzle.twins or apart >= 1
  prove if puzzle.crowd[i] == puzzle.crowd[j] { apart == 0 }
}

// Returns none unless the figures make a fair puzzle, with its twins at these places.
pub fn Puzzle.checked(recipe: Recipe, lineup: [Figure], twins: (Int, Int)) -> Puzzle? {
  claim if result is some(puzzle) { puzzle.recipe == recipe and puzzle.twins == twins }

  // The crowd is judged by what this page shows of it.
  claim if result is some(puzzle) {
    puzzle.crowd == lineup.map(figure => figure.look(recipe.mode))
  }

  crowd = lineup.map(figure => figure.look(recipe.mode))
  if crowd.size != recipe.size or not (0 <= twins.0 < twins.1 < crowd.size) { return none }

  is_fair = crowd[twins.0] == crowd[twins.1]
    and twins.1 != twins.0 + 1
    and others_are_apart(crowd, twins, recipe.differences)
    and all_have_near_matches(crowd, recipe.differences)
    and has_impostors(crowd, crowd[twins.0], recipe.differences)
    and impostors_share_skin(crowd, crowd[twins.0], recipe.differences)
    and nothing_is_rare(crowd)
    and not layout.arrange(recipe.size, layout.body).are_stacked(twins.0, twins.1)
  if is_fair { Puzzle { recipe, crowd, twins } } else { none }
}

fn others_are_apart(crowd: [Look], twins: (Int, Int), differences: Int) -> Bool {
  claim result == are_apart(crowd, twins, differences)

  for j in 0..crowd.size {
    for i in 0..j {
      if (i, j) != twins and distance(crowd[i], crowd[j]) < differences { return false }
    }
  }

  true
}

fn all_have_near_matches(crowd: [Look], differences: Int) -> Bool {
  crowd.all(
    look => crowd.any(other => distance(look, other) == differences and share_skin(look, other))
  )
}

fn has_impostors(crowd: [Look], twin: Look, differences: Int) -> Bool {
  min_impostors <= crowd.count(other => distance(twin, other) == differences) <= max_impostors
}

fn impostors_share_skin(crowd: [Look], twin: Look, differences: Int) -> Bool {
  crowd.all(other => distance(twin, other) != differences or share_skin(twin, other))
}

fn share_skin(a: Look, b: Look) -> Bool { a.part(:skin_color) == b.part(:skin_color) }

fn nothing_is_rare(crowd: [Look]) -> Bool {
  claim if result {
    every part: Part { is_absent_or_common(crowd, part) }
  }

  prove every part: Part { Part.all[Int(part)] == part }
  not Part.all.any(part => is_rare(crowd, part))
}

fn is_rare(crowd: [Look], part: Part) -> Bool {
  claim result == not is_absent_or_common(crowd, part)

  0 < crowd.count(look => look.shows(part)) < max(4, crowd.size.ceil_div(8))
}

// Returns the places of the twins' near matches.
pub fn Puzzle.impostors(self) -> List<Int> {
  claim every place: Int {
    result.has(place)
      == (0 <= place < @crowd.size
        and distance(@crowd[@twins.0], @crowd[place]) == @recipe.differences)
  }

  var places = List<Int>()
  for place, look in @crowd {
    if distance(@crowd[@twins.0], look) == @recipe.differences { places.push(place) }
  }

  places
}
