// Every mix of two hats, two mouths and three kinds of shoes, which has no twins yet.
fn every_mix() -> List<Figure> {
  var lineup = List<Figure>()
  for hat in [Part.top_hat, :crown] {
    for mouth in [Part.smile, :laugh] {
      for shoes in [Part.boots, :curly_shoes, :skates] {
        lineup.push(Figure.wearing([hat, mouth, shoes]))
      }
    }
  }

  lineup
}

// Checks the twelve mixes and these extras, taking the first mix and the first extra as the twins.
fn check_with(extras: [List<Part>], mode: Mode = :color) -> Puzzle? {
  lineup = every_mix() + extras.map(changes => Figure.wearing(changes))
  Puzzle.checked(Recipe { seed: 0, size: lineup.size, mode }, lineup, (0, 12))
}

test "a fair crowd is accepted, and its impostors are found" {
  expect check_with([[]])?.impostors() == [1, 2, 3, 6]
}

test "twins that differ are refused" { expect check_with([[:crown]]) is none }

test "twins that stand side by side are refused" {
  place = each(1, 2)
  var lineup = every_mix()
  lineup.insert(place, Figure.wearing([]))
  expect (Puzzle.checked(Recipe { seed: 0, size: 13 }, lineup, (0, place)) is none) == (place == 1)
}

// Thirteen figures stand like this:
//
//     0   1   2   3
//     4   5   6   7
//   8   9  10  11  12
test "twins in adjoining rows are refused unless they're a whole column apart" {
  stacked = [(0, 4), (1, 5), (4, 8), (4, 9), (7, 11), (7, 12)]
  apart = [(0, 5), (1, 4), (0, 8), (0, 9), (4, 10), (7, 10)]
  twins = each(stacked[..] + apart[..])
  var lineup = every_mix()
  lineup.insert(twins.1, lineup[twins.0])
  expect (Puzzle.checked(Recipe { seed: 0, size: 13 }, lineup, twins) is none) == stacked.has(twins)
}

test "a second pair of twins, or a triplet, is refused" {
  expect check_with([[], [:crown, :laugh]]) is none
  expect check_with([[], []]) is none
}

test "figures that differ only in color are a second pair in black and white" {
  extras: List<List<Part>> = [
    [],
    [:blue_coat],
    [:blue_coat, :crown],
    [:blue_coat, :laugh],
    [:blue_coat, :skates],
  ]
  expect check_with(extras, :color) is not none
  expect check_with(extras, :black_and_white) is none
}

test "a part has to show on four figures" {
  extras: List<List<Part>> = [[], [:bell], [:bell, :crown], [:bell, :laugh], [:bell, :skates]]
  expect check_with(extras) is not none
  expect check_with(extras[..4]) is none
}

test "a part has to show on one figure in eight, and a covered one doesn't help" {
  winking = List.filled(5, Figure.wearing([:wink]).look(:color))
  covered = Figure.wearing([:wink, :dark_glasses]).look(:color)
  expect not is_rare(winking + List.filled(35, covered), :wink)
  expect is_rare(winking + List.filled(36, covered), :wink)
}

test "a figure with no near match is refused" {
  extras: List<List<Part>> = [[], [:bell], [:bell, :crown], [:bell, :laugh], [:bell, :skates]]
  winkers: List<List<Part>> = [[:wink], [:wink, :crown], [:wink, :laugh], [:wink, :skates]]
  loner: List<Part> = [:wink, :bell, :curly_shoes]
  expect check_with(extras + winkers) is not none
  expect check_with(extras + winkers + [loner]) is none
}

test "a figure that differs in skin can't be an impostor, or anyone's only near match" {
  mixes: List<List<Part>> = [[:crown], [:laugh], [:skates], [:crown, :laugh], [:crown, :skates]]
  tanned = mixes.map(worn => worn + [Part.tan_skin])
  twin: List<List<Part>> = [[]]
  impostor: List<Part> = [:tan_skin]
  loner: List<Part> = [:tan_skin, :laugh, :curly_shoes]
  expect check_with(twin + tanned) is not none
  expect check_with(twin + tanned + [impostor]) is none
  expect check_with(twin + tanned[..1] + tanned[2..] + [loner]) is none
}

test "the twins need three to six impostors" {
  count = each(0..9)
  crowd = List.filled(count, Figure.wearing([:wink]).look(:color))
  expect has_impostors(crowd, Figure.wearing([]).look(:color), 1) == [3, 4, 5, 6].has(count)
}

test "a wrong size, or twins that are out of place, are refused" {
  lineup = every_mix() + [Figure.wearing([])]
  recipe = Recipe { seed: 0, size: 13 }
  expect Puzzle.checked(recipe, [], (0, 12)) is none
  expect Puzzle.checked(recipe, lineup, each((12, 0), (0, 0), (-1, 12), (0, 13), (1, 12))) is none
}
