// Searches for a crowd that makes a fair puzzle.
//
// A crowd is made of families, each of which is a founder and some near matches of that founder.
// In one family, a copy of the founder takes the place of a near match. All are built alike
// otherwise, so neither the twins' parts nor their number of look-alikes marks them out.
import random
import ./figures { Figure, Look, distance }
import ./parts { Feature, Part }
import ./puzzles { Puzzle, Recipe }

const family_size = 5
const tries_per_figure = 200
const tries_per_crowd = 10_000

pub type NoFairCrowd {}

// The same recipe always gives the same puzzle.
pub fn make_puzzle(recipe: Recipe) -> Puzzle {
  claim if succeeds { result.recipe == recipe }

  // Both modes draw the same random numbers, so their twins would often stand in the same places.
  color_answer = match recipe.mode {
    :color => none
    :black_and_white => search(Recipe { ..recipe, mode: :color }, avoiding: none)?.twins
  }

  search(recipe, avoiding: color_answer) else fail NoFairCrowd {}
}

// Solving a color page never gives a reader the answer to its black-and-white one.
pub proof fn modes_differ_in_answer(color: Recipe, line_art: Recipe) {
  require color.mode is :color, line_art == Recipe { ..color, mode: :black_and_white }

  claim if make_puzzle(color) succeeds and make_puzzle(line_art) succeeds {
    make_puzzle(line_art).twins != make_puzzle(color).twins
  }
}

// Returns the first fair puzzle whose twins aren't at the two places that it's avoiding.
fn search(recipe: Recipe, avoiding: (Int, Int)?) -> Puzzle? {
  claim if result is some(puzzle) { puzzle.recipe == recipe and puzzle.twins != avoiding }

  for attempt in 0..tries_per_crowd {
    if try_crowd(recipe, attempt) is some(puzzle) and puzzle.twins != avoiding { return puzzle }
  }

  none
}

fn try_crowd(recipe: Recipe, attempt: Int) -> Puzzle? {
  claim if result is some(puzzle) { puzzle.recipe == recipe }

  var cast = Cast.new(recipe, random.stream(recipe.seed, attempt))
  families = recipe.size / family_size
  twin_family = cast.rng.below(families)
  var founders = List<Figure>()
  for family in 0..families {
    founder = try cast.add_founder()
    founders.push(founder)

    // Any figures that are left over go to the last families.
    members = (recipe.size + family) / families
    has_twin = family == twin_family
    if has_twin { cast.add(founder) }
    for _ in 1 + Int(has_twin)..members { _ = try cast.add_near_match(founder) }
  }

  var lineup = take cast.lineup
  cast.rng.shuffle(edit lineup)
  twin = founders[twin_family]
  first = lineup.find(twin) else panic("the twins are in the lineup")
  second =
    lineup.find_last_where(figure => figure == twin) else panic("the twins are in the lineup")
  Puzzle.checked(recipe, lineup, (first, second))
}

// A crowd that's being put together.
type Cast {
  recipe: Recipe,
  rng: random.Rng,
  wardrobe: List<Part>,  // The parts that this page may use.
  lineup: List<Figure> = [],
  looks: List<Look> = [],  // What can be seen of each figure in the lineup.
}

fn Cast.new(recipe: Recipe, take rng: random.Rng) -> Cast {
  // A small crowd gets fewer choices, so that each can still be common.
  choices = (recipe.size / 10).clamp(2, 4)
  wardrobe = Feature.all.flat_map(feature => rng.sample(feature.parts(), choices))
  Cast { recipe, rng, wardrobe }
}

fn Cast.add(edit self, figure: Figure) {
  @lineup.push(figure)
  @looks.push(figure.look(@recipe.mode))
}

fn Cast.has_room_for(self, look: Look) -> Bool {
  @looks.all(other => distance(look, other) >= @recipe.differences)
}

fn Cast.add_founder(edit self) -> Figure? {
  for failures in 0..tries_per_figure {
    // The scarcest parts may clash with someone, so each try leaves more to chance.
    figure = Figure.wearing(Feature.all.map(feature => @scarce_part(feature, 3 + failures)))
    if @has_room_for(figure.look(@recipe.mode)) {
      @add(figure)
      return figure
    }
  }

  none
}

fn Cast.add_near_match(edit self, founder: Figure) -> Figure? {
  original = founder.look(@recipe.mode)
  for failures in 0..tries_per_figure {
    var figure = founder
    for feature in @features_to_change(original) {
      figure.wear(@scarce_part(feature, 3 + failures, other_than: founder.part(feature)))
    }

    // One change may have covered another, which then doesn't count.
    look = figure.look(@recipe.mode)
    if distance(original, look) == @recipe.differences and @has_room_for(look) {
      @add(figure)
      return figure
    }
  }

  none
}

fn Cast.features_to_change(edit self, look: Look) -> List<Feature> {
  var lots = look.parts().flat_map(part => List.filled(part.feature.subtlety, part.feature))
  var chosen = List<Feature>()
  for _ in 0..@recipe.differences {
    feature = @rng.choice(lots) else panic("a figure shows more features than can be changed")
    lots.retain(lot => lot != feature)
    chosen.push(feature)
  }

  chosen
}

// Picks the part that shows on the fewest figures so far, give or take `slack` figures.
fn Cast.scarce_part(edit self, feature: Feature, slack: Int, other_than: Part? = none) -> Part {
  choices = @wardrobe.filter(part => part.feature == feature and part != other_than)
  counts = choices.map(part => @looks.count(look => look.shows(part)) + @rng.below(slack))
  scarcest = counts.find_min_by(count => count) else panic("each feature has two choices or more")
  choices[scarcest]
}
