import ./figures { Figure, Mode }

fn explanation(impostor: [Part], twin: [Part], mode: Mode = :color) -> (Text, Text) {
  explain(4, spoilers(Figure.wearing(impostor).look(mode), Figure.wearing(twin).look(mode)))
}

test "a note names the impostor's parts, and then the twins'" {
  expect explanation([:skates], [:boots]) == ("Number 5 has skates,", "but the twins have boots.")
  expect explanation([:blue_coat, :wink, :crown], [])
    == (
      "Number 5 has a crown, a wink and a blue coat,",
      "but the twins have a top hat, open eyes and a red coat.",
    )
}

test "a note never names a covered detail, or a color that isn't printed" {
  expect explanation([:dark_glasses, :wink, :blue_coat], [], :black_and_white)
    == ("Number 5 has dark glasses,", "but the twins have no glasses.")
}
