expect describe(Recipe { seed: 9, differences: 2, mode: :black_and_white })
  == "Puzzle 9 · 40 figures · near matches have 2 differences · black and white"
