// A figure, what can be seen of it, and what counts as a difference between two of them.
import ./parts { Feature, Part, feature_count }

pub type Mode = color | black_and_white

fn Mode.prints(self, feature: Feature) -> Bool { self is :color or not feature.is_color }

// Everything that a gift bearer has, whether it shows or not.
pub type Figure { pub readonly parts: [Part; feature_count] }
  claim every feature: Feature { @parts[Int(feature)].feature == feature }

// Returns a figure in the first part of each feature, but for the parts that are given.
pub fn Figure.wearing(changes: [Part]) -> Figure {
  var figure = Figure {
    parts: [
      :top_hat,
      :star_badge,
      :bare_ears,
      :no_glasses,
      :open_eyes,
      :smile,
      :left_scarf,
      :plain_knit,
      :square_parcel,
      :plain_paper,
      :single_ribbon,
      :bow,
      :buttons,
      :plain_hem,
      :plain_stockings,
      :boots,
      :light_skin,
      :red_hat,
      :yellow_scarf,
      :red_coat,
      :cream_paper,
      :red_ribbon,
    ],
  }

  for part in changes { figure.wear(part) }
  figure
}

pub fn Figure.part(self, feature: Feature) -> Part { @parts[Int(feature)] }

pub fn Figure.wear(edit self, part: Part) { @parts[Int(part.feature)] = part }

fn Figure.visible_part(self, feature: Feature, mode: Mode) -> Part? {
  is_covered = @parts.any(part => part.covers == feature)
  if mode.prints(feature) and not is_covered { @part(feature) } else { none }
}

// What a reader can see of a figure. Puzzles are judged and drawn from looks alone, so a hidden
// detail can reach neither.
pub type Look { shown: [Part?; feature_count] }
  claim every feature: Feature {
    if @shown[Int(feature)] is some(part) { part.feature == feature }
  }

pub fn Figure.look(self, mode: Mode) -> Look {
  claim every feature: Feature { result.part(feature) == @visible_part(feature, mode) }
  claim every feature: Feature {
    if mode is :black_and_white and feature.is_color { result.part(feature) is none }
  }

  var shown: [Part?; feature_count] = [none; feature_count]
  for at, feature in Feature.all { shown[at] = @visible_part(feature, mode) }

  Look { shown }
}

// Returns none if the feature is covered, or isn't printed.
pub fn Look.part(self, feature: Feature) -> Part? { @shown[Int(feature)] }

pub fn Look.shows(self, part: Part) -> Bool { @part(part.feature) == part }

pub fn Look.parts(self) -> List<Part> {
  // A figure is drawn from this list, so it holds just the parts that the puzzle was judged by.
  claim every part: Part { result.has(part) == (@part(part.feature) == part) }

  @shown.filter_map(part => part)
}

fn differ_in(a: Look, b: Look, feature: Feature) -> Bool {
  a.part(feature) is some(ours) and b.part(feature) is some(theirs) and ours != theirs
}

pub fn differences(a: Look, b: Look) -> List<Feature> {
  Feature.all.filter(feature => differ_in(a, b, feature))
}

pub fn distance(a: Look, b: Look) -> Int {
  claim result == differences(a, b).size

  Feature.all.count(feature => differ_in(a, b, feature))
}

spec fn is_covered(figure: Figure, feature: Feature) -> Bool {
  any part in figure.parts { part.covers == feature }
}

// A feature counts just when the parts differ, neither is covered, and it isn't a color on a
// black-and-white page.
pub proof fn what_counts(a: Figure, b: Figure, mode: Mode, feature: Feature) {
  claim differences(a.look(mode), b.look(mode)).has(feature)
    == (a.part(feature) != b.part(feature)
      and not is_covered(a, feature)
      and not is_covered(b, feature)
      and not (mode is :black_and_white and feature.is_color))
}

// Changing a figure's colors changes nothing on a black-and-white page.
pub proof fn colors_dont_show(a: Figure, b: Figure) {
  claim if every feature: Feature { feature.is_color or a.part(feature) == b.part(feature) } {
    a.look(:black_and_white) == b.look(:black_and_white)
  }

  no_difference_means_the_same_look(a, b, :black_and_white)
}

// Ignoring covered details never makes twins of two figures that a reader could tell apart, as it
// would if one showed a detail that the other hid.
pub proof fn no_difference_means_the_same_look(a: Figure, b: Figure, mode: Mode) {
  claim (distance(a.look(mode), b.look(mode)) == 0) == (a.look(mode) == b.look(mode))

  ours = a.look(mode)
  theirs = b.look(mode)
  if distance(ours, theirs) == 0 {
    // A part that covers another is never hidden itself, so both figures have the same covers.
    prove every feature: Feature { a.part(feature).covers == b.part(feature).covers } by {
      prove not differ_in(ours, theirs, feature)
      covers_are_visible(a, mode, feature)
      covers_are_visible(b, mode, feature)
    }

    prove every i in 0..feature_count { a.parts[i].covers == b.parts[i].covers } by {
      prove a.part(Feature.all[i]).covers == b.part(Feature.all[i]).covers
    }

    prove every i in 0..feature_count { ours.shown[i] == theirs.shown[i] } by {
      prove not differ_in(ours, theirs, Feature.all[i])
      prove ours.part(Feature.all[i]) == theirs.part(Feature.all[i])
    }
  }
}

proof fn covers_are_visible(figure: Figure, mode: Mode, feature: Feature) {
  claim every part: Part {
    if part.feature == feature and part.covers is not none {
      figure.visible_part(feature, mode) == figure.part(feature)
    }
  }
}
