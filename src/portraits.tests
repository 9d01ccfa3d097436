import ./figures { Figure }

test "a black-and-white figure is only black and white" (worn: List<Part>) {
  for shape in portrait(Figure.wearing(worn).look(:black_and_white), :black_and_white) {
    expect shape.fill is none | some(:ink) | some(:white)
  }
}

test "the colors have dyes, and the other parts don't" {
  part = each(Part.all)
  expect (art.dye_of(part) is not none) == part.feature.is_color
}
