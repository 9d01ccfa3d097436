import ./canvas { can_tell_apart, changed_pixels, noticeable_pixels, paint }
import ./figures { Figure, distance }

test "a black-and-white figure is only black and white" (worn: List<Part>) {
  for shape in portrait(Figure.wearing(worn).look(:black_and_white), :black_and_white) {
    expect shape.fill is none | some(:ink) | some(:white)
  }
}

test "the colors have dyes, and the other parts don't" {
  part = each(Part.all)
  expect (art.dye_of(part) is not none) == part.feature.is_color
}

test "an eye can tell apart any two colors of one feature" {
  dyes = each(Feature.all).parts().filter_map(part => art.dye_of(part))
  for at, dye in dyes {
    expect dyes[..at].filter(other => not can_tell_apart(dye, other)) == []
  }
}

// That's about a square millimeter on a page of forty.
const min_changed_pixels = 20

// Tries every pair of parts for one feature of a figure.
fn expect_differences_to_show(figure: Figure, feature: Feature, mode: Mode) {
  looks = feature.parts().map(part => Figure.wearing(figure.parts[..] + [part]).look(mode))
  pictures = looks.map(look => paint(portrait(look, mode)))
  for j in 0..looks.size {
    for i in 0..j {
      if distance(looks[i], looks[j]) == 0 {
        expect changed_pixels(pictures[i], pictures[j]).size == 0
      } else {
        expect noticeable_pixels(pictures[i], pictures[j]) >= min_changed_pixels
      }
    }
  }
}

test "whichever other part is worn, a difference shows just when it counts" {
  set_time_limit(120s)
  figure = Figure.wearing([each(Part.all)])
  mode = each(Mode.all)
  for feature in Feature.all { expect_differences_to_show(figure, feature, mode) }
}

test "on any figure, a difference shows just when it counts" (
  picks: [u8; parts.feature_count],
  feature: Feature,
  mode: Mode,
) {
  worn = Feature.all.map(each => each.parts()[picks[Int(each)] % each.parts().size])
  expect_differences_to_show(Figure.wearing(worn), feature, mode)
}

test "a cover would hide its detail completely, even if that were drawn" {
  cover = each(Part.all)
  feature = cover.covers else return
  visible = Figure.wearing([cover]).look(:color).parts()
  everything = visible + [each(feature.parts())]
  expect paint(Outfit { worn: everything }.draw(:color))
    == paint(Outfit { worn: visible }.draw(:color))
}
