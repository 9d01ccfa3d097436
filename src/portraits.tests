import ./canvas { can_tell_apart, changed_pixels, noticeable_pixels, paint }
import ./casting { make_puzzle }
import ./figures { Figure, distance }
import ./pages { puzzle_page }
import ./papers { Paper }
import ./puzzles { Recipe }
import ./reading { smallest_unit_mm }
import ./sight { Sight }

test "a black-and-white figure is only black and white" (worn: List<Part>) {
  for shape in portrait(Figure.wearing(worn).look(:black_and_white), :black_and_white) {
    expect shape.fill is none | some(:ink) | some(:white)
  }
}

test "the colors have dyes, and the other parts don't" {
  part = each(Part.all)
  expect (art.dye_of(part) is not none) == part.feature.is_color
}

test "every reader can tell apart any two colors of one feature" {
  dyes = each(Feature.all).parts().filter_map(part => art.dye_of(part))
  for at, dye in dyes {
    expect dyes[..at].filter(other => not can_tell_apart(dye, other)) == []
  }
}

test "without green cones, a red hat isn't a green one, and a pink scarf isn't a blue one" {
  pair = each([Part.red_hat, :green_hat], [Part.pink_scarf, :blue_scarf])
  dyes = pair.filter_map(part => art.dye_of(part))
  expect Sight.deuteranopia.contrast(dyes[0].hex, dyes[1].hex) >= 0.1
}

// A difference is judged at the smallest size that any page prints it, unless another is given.
fn noticeable_square_mm(a: [Color?], b: [Color?], pixel_mm: F64 = smallest_unit_mm) -> F64 {
  F64(noticeable_pixels(a, b)) * pixel_mm * pixel_mm
}

// Tries every pair of parts for one feature of a figure.
fn expect_differences_to_show(figure: Figure, feature: Feature, mode: Mode) {
  looks = feature.parts().map(part => Figure.wearing(figure.parts[..] + [part]).look(mode))
  pictures = looks.map(look => paint(portrait(look, mode)))
  for j in 0..looks.size {
    for i in 0..j {
      if distance(looks[i], looks[j]) == 0 {
        expect changed_pixels(pictures[i], pictures[j]).size == 0
      } else {
        expect noticeable_square_mm(pictures[i], pictures[j]) >= 1.0
      }
    }
  }
}

test "whichever other part is worn, a difference shows just when it counts" {
  set_time_limit(120s)
  figure = Figure.wearing([each(Part.all)])
  mode = each(Mode.all)
  for feature in Feature.all { expect_differences_to_show(figure, feature, mode) }
}

test "on any figure, a difference shows just when it counts" (
  picks: [u8; parts.feature_count],
  feature: Feature,
  mode: Mode,
) {
  worn = Feature.all.map(each => each.parts()[picks[Int(each)] % each.parts().size])
  expect_differences_to_show(Figure.wearing(worn), feature, mode)
}

fn every_outfit(features: [Feature]) -> List<List<Part>> {
  var outfits: List<List<Part>> = [[]]
  for feature in features {
    outfits = outfits.flat_map(worn => feature.parts().map(part => worn + [part]))
  }

  outfits
}

// Several parts together could hide a difference that none of them hides alone.
test "in every mix of parts that overlap, a difference shows" {
  set_time_limit(120s)
  overlapping: List<List<Feature>> = [
    [:hat, :badge, :hat_color],
    [:hat, :earrings, :scarf, :knit, :scarf_color],
    [:hat, :glasses, :eyes, :skin_color],
    [:mouth, :scarf, :knit, :skin_color, :scarf_color],
    [:parcel, :paper, :ribbon, :topper, :paper_color, :ribbon_color],
    [:parcel, :fastening, :hem, :coat_color],
    [:hem, :stockings, :shoes],
  ]

  mode = each(Mode.all)
  var looks = List<Look>()
  for worn in every_outfit(each(overlapping)) { looks.push_unique(Figure.wearing(worn).look(mode)) }

  pictures = looks.map(look => paint(portrait(look, mode)))
  for j in 0..looks.size {
    for i in 0..j {
      if distance(looks[i], looks[j]) == 1 {
        expect noticeable_square_mm(pictures[i], pictures[j]) >= 1.0
      }
    }
  }
}

test "each crowd that's too large for A5 has a wink that couldn't be seen there" {
  set_time_limit(120s)
  mode = each(Mode.all)
  puzzle = make_puzzle(Recipe { seed: 3, size: each(Paper.a5.max_figures + 1..=120), mode })
  winker = puzzle.crowd.first_where(look => look.shows(:wink)) else panic("nobody winks")
  expect puzzle.crowd.any(look => look.shows(:open_eyes))

  awake = Figure.wearing(winker.parts() + [Part.open_eyes]).look(mode)
  pixel_mm = reading.figure_unit_mm(puzzle_page(puzzle, :a4)) * 148.0 / 210.0
  (winking, open) = (paint(portrait(winker, mode)), paint(portrait(awake, mode)))
  expect distance(winker, awake) == 1 and noticeable_square_mm(winking, open, pixel_mm) < 1.0
}

test "a cover would hide its detail completely, even if that were drawn" {
  cover = each(Part.all)
  feature = cover.covers else return
  visible = Figure.wearing([cover]).look(:color).parts()
  everything = visible + [each(feature.parts())]
  expect paint(Outfit { worn: everything }.draw(:color))
    == paint(Outfit { worn: visible }.draw(:color))
}
