// Stacks the drawings of a figure's parts, from the back to the front.
import ./art
import ./figures { Look, Mode }
import ./parts { Feature, Part }
import ./shapes { Color, Shape }

pub fn portrait(look: Look, mode: Mode) -> List<Shape> {
  claim if mode is :black_and_white {
    every shape in result { shape.fill is none | some(:ink) | some(:white) }
  }

  Outfit { worn: look.parts() }.draw(mode)
}

// The parts to draw. A feature that has none here is left out.
type Outfit { worn: List<Part> }

fn Outfit.part(self, feature: Feature) -> Part? {
  @worn.first_where(part => part.feature == feature)
}

// Returns none in black and white, where a figure has no colors.
fn Outfit.dye(self, feature: Feature) -> Color? { art.dye_of(try @part(feature)) }

fn Outfit.drawing(self, feature: Feature, dye: Color? = none) -> List<Shape> {
  part = @part(feature) else return []
  art.drawing(part, dye else :white)
}

fn Outfit.draw(self, mode: Mode) -> List<Shape> {
  shapes.for_mode(@body() + @head() + @gift(), mode)
}

fn Outfit.body(self) -> List<Shape> {
  coat = art.coat(@dye(:coat_color) else :white)
  art.legs()
    + @drawing(:stockings)
    + @drawing(:shoes)
    + coat
    + @drawing(:hem)
    + @drawing(:fastening)
}

fn Outfit.head(self) -> List<Shape> {
  skin = @dye(:skin_color) else :white
  face = art.head(skin) + @drawing(:eyes) + @drawing(:glasses) + @drawing(:mouth)
  knit = @drawing(:knit)
  scarf = @drawing(:scarf, @dye(:scarf_color)).flat_map(piece => piece.printed_with(knit))
  hat = @drawing(:hat, @dye(:hat_color)) + @drawing(:badge)
  face + scarf + [art.nose(skin)] + @drawing(:earrings) + hat
}

fn Outfit.gift(self) -> List<Shape> {
  parcel = @part(:parcel) else panic("nothing covers a parcel")

  // A white ribbon would be lost among the lines of the paper.
  wrapping = @drawing(:paper) + @drawing(:ribbon, @dye(:ribbon_color) else :ink)
  box = @drawing(:parcel, @dye(:paper_color)).flat_map(piece => piece.printed_with(wrapping))
  box + @drawing(:topper, @dye(:ribbon_color)) + art.mittens(parcel)
}
