// The key names parts in words. These tests say what the words mean, and look for it in the pixels.
import ./canvas { oklab, paint }
import ./figures { Figure }
import ./portraits { portrait }

// Returns what people would call a color, by its lightness, its chroma and its hue in degrees.
fn names_for(color: Color) -> List<Text> {
  (lightness, a, b) = oklab[Int(color)]
  chroma = (a * a + b * b).sqrt()
  if chroma < 0.03 or lightness < 0.4 { return [] }

  hue = (b.atan2(a).to_degrees().round().to_int() else panic("not an angle")).floor_mod(360)
  match hue {
    15..=40 if chroma > 0.15 and lightness < 0.7 => ["red"]
    45..=75 if lightness > 0.87 => ["light"]
    45..=75 if lightness > 0.7 => ["tan"]
    45..=75 => ["brown"]
    80..=110 if chroma > 0.12 => ["yellow", "gold"]
    80..=110 if lightness > 0.9 => ["cream"]
    125..=170 => ["green"]
    215..=270 => ["blue"]
    290..=325 => ["purple"]
    0..=10 | 335..=359 if lightness > 0.7 => ["pink"]
    else => []
  }
}

// Returns a pixel of each thing that has a color, on a figure in the first part of every feature.
table pixel_of(thing: Str) -> (Int, Int) {
  "hat"    => (37, 15)
  "skin"   => (50, 50)
  "scarf"  => (50, 88)
  "coat"   => (30, 160)
  "paper"  => (40, 135)
  "ribbon" => (50, 135)
  else     => panic("the key names an unknown thing")
}

test "where the key says that a thing has a color, it's painted in that color" {
  part = each(Part.all.filter(part => part.feature.is_color))
  [name, thing] = part.words.trim_prefix("a ").words().list() else panic("not a color and a thing")
  (x, y) = pixel_of(thing)
  picture = paint(portrait(Figure.wearing([part]).look(:color), :color))
  expect picture[y * width + x] is some(color) and names_for(color).has(name)
}
