fn differences_between(a: [Part], b: [Part], mode: Mode = :color) -> List<Feature> {
  differences(Figure.wearing(a).look(mode), Figure.wearing(b).look(mode))
}

test "each visible change is one difference" {
  expect differences_between([], []) == []
  expect differences_between([:crown, :skates], [:wink]) == [:hat, :eyes, :shoes]
}

test "a detail that's covered on both figures doesn't count" {
  expect differences_between([:earflap_hat, :hoop_earrings], [:earflap_hat, :bare_ears]) == []
  expect differences_between([:dark_glasses, :wink], [:dark_glasses, :open_eyes]) == []
  expect differences_between([:high_scarf, :laugh], [:high_scarf, :smile]) == []
  expect differences_between([:tall_parcel, :laces], [:tall_parcel, :buckle]) == []
}

test "where one figure covers a detail, only the cover counts" {
  expect differences_between([:high_scarf, :laugh], [:left_scarf, :smile]) == [:scarf]
}

test "a color counts only on a color page" {
  expect differences_between([:red_coat], [:blue_coat]) == [:coat_color]
  expect differences_between([:red_coat], [:blue_coat], :black_and_white) == []
}

test "differences are the same from either side" (a: List<Part>, b: List<Part>, mode: Mode) {
  expect differences_between(a, b, mode) == differences_between(b, a, mode)
}
