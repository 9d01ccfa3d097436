// The catalog of everything that a gift bearer can wear or carry, and of what covers what.

// A way in which two figures can differ. A figure has one part for each feature.
// `subtlety` is how easy a change is to miss, and so how often near matches are made to differ
// there.
pub table Feature | is_color: Bool | subtlety: Size {
  hat             | false          | 1
  badge           | false          | 4
  earrings        | false          | 4
  glasses         | false          | 2
  eyes            | false          | 4
  mouth           | false          | 4
  scarf           | false          | 2
  knit            | false          | 4
  parcel          | false          | 1
  paper           | false          | 2
  ribbon          | false          | 4
  topper          | false          | 4
  fastening       | false          | 4
  hem             | false          | 4
  stockings       | false          | 4
  shoes           | false          | 4
  skin_color      | true           | 0
  hat_color       | true           | 1
  scarf_color     | true           | 1
  coat_color      | true           | 1
  paper_color     | true           | 1
  ribbon_color    | true           | 2
}

pub const feature_count = Feature.all.size

// `words` names the part in the key. `covers` is the feature that it hides completely.
pub table Part      | feature: Feature | words: Str                | covers: Feature? {
  top_hat           | :hat             | "a top hat"               | none
  bobble_hat        | :hat             | "a bobble hat"            | none
  floppy_hat        | :hat             | "a floppy hat"            | none
  crown             | :hat             | "a crown"                 | none
  earflap_hat       | :hat             | "a hat with earflaps"     | :earrings

  star_badge        | :badge           | "a star on the hat"       | none
  heart_badge       | :badge           | "a heart on the hat"      | none
  holly_badge       | :badge           | "holly on the hat"        | none

  bare_ears         | :earrings        | "bare ears"               | none
  hoop_earrings     | :earrings        | "hoop earrings"           | none
  drop_earrings     | :earrings        | "drop earrings"           | none

  no_glasses        | :glasses         | "no glasses"              | none
  round_glasses     | :glasses         | "round glasses"           | none
  square_glasses    | :glasses         | "square glasses"          | none
  dark_glasses      | :glasses         | "dark glasses"            | :eyes

  open_eyes         | :eyes            | "open eyes"               | none
  closed_eyes       | :eyes            | "closed eyes"             | none
  wink              | :eyes            | "a wink"                  | none

  smile             | :mouth           | "a smile"                 | none
  laugh             | :mouth           | "a laughing mouth"        | none
  mustache          | :mouth           | "a mustache"              | none

  left_scarf        | :scarf           | "a scarf blowing left"    | none
  right_scarf       | :scarf           | "a scarf blowing right"   | none
  high_scarf        | :scarf           | "a scarf over the mouth"  | :mouth

  plain_knit        | :knit            | "a plain scarf"           | none
  striped_knit      | :knit            | "a striped scarf"         | none
  dotted_knit       | :knit            | "a dotted scarf"          | none

  square_parcel     | :parcel          | "a square parcel"         | none
  wide_parcel       | :parcel          | "a wide parcel"           | none
  round_parcel      | :parcel          | "a round parcel"          | none
  tall_parcel       | :parcel          | "a tall parcel"           | :fastening

  plain_paper       | :paper           | "plain paper"             | none
  striped_paper     | :paper           | "striped paper"           | none
  dotted_paper      | :paper           | "dotted paper"            | none
  checked_paper     | :paper           | "checked paper"           | none

  single_ribbon     | :ribbon          | "one straight ribbon"     | none
  crossed_ribbon    | :ribbon          | "crossed ribbons"         | none
  slanted_ribbon    | :ribbon          | "two slanted ribbons"     | none

  bow               | :topper          | "a bow on the parcel"     | none
  rosette           | :topper          | "a rosette on the parcel" | none
  bell              | :topper          | "a bell on the parcel"    | none

  buttons           | :fastening       | "coat buttons"            | none
  buckle            | :fastening       | "a coat buckle"           | none
  laces             | :fastening       | "coat laces"              | none

  plain_hem         | :hem             | "a plain hem"             | none
  fur_hem           | :hem             | "a furry hem"             | none
  zigzag_hem        | :hem             | "a zigzag hem"            | none

  plain_stockings   | :stockings       | "plain stockings"         | none
  striped_stockings | :stockings       | "striped stockings"       | none

  boots             | :shoes           | "boots"                   | none
  curly_shoes       | :shoes           | "curly shoes"             | none
  skates            | :shoes           | "skates"                  | none

  light_skin        | :skin_color      | "light skin"              | none
  tan_skin          | :skin_color      | "tan skin"                | none
  brown_skin        | :skin_color      | "brown skin"              | none

  red_hat           | :hat_color       | "a red hat"               | none
  green_hat         | :hat_color       | "a green hat"             | none
  blue_hat          | :hat_color       | "a blue hat"              | none

  yellow_scarf      | :scarf_color     | "a yellow scarf"          | none
  pink_scarf        | :scarf_color     | "a pink scarf"            | none
  blue_scarf        | :scarf_color     | "a blue scarf"            | none

  red_coat          | :coat_color      | "a red coat"              | none
  green_coat        | :coat_color      | "a green coat"            | none
  blue_coat         | :coat_color      | "a blue coat"             | none

  cream_paper       | :paper_color     | "cream paper"             | none
  green_paper       | :paper_color     | "green paper"             | none
  purple_paper      | :paper_color     | "purple paper"            | none

  red_ribbon        | :ribbon_color    | "red ribbon"              | none
  gold_ribbon       | :ribbon_color    | "gold ribbon"             | none
}

pub fn Feature.parts(self) -> List<Part> { Part.all.filter(part => part.feature == self) }

test "every feature offers a choice" { expect each(Feature.all).parts().size >= 2 }

test "the key can tell every part from every other" {
  expect Set.of(Part.all.map(part => "{part.words}")).size == Part.all.size
}
