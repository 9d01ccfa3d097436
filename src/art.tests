// The key names parts in words. These tests say what the words mean, and look for it in the pixels.
import ./canvas { paint }
import ./figures { Figure }
import ./portraits { portrait }
import ./sight { Sight }

// Returns what people would call a color, by its lightness, its chroma and its hue in degrees.
fn names_for(color: Color) -> List<Text> {
  (lightness, a, b) = Sight.ordinary.oklab(color.hex)
  chroma = (a * a + b * b).sqrt()
  if chroma < 0.03 or lightness < 0.4 { return [] }

  hue = (b.atan2(a).to_degrees().round().to_int() else panic("not an angle")).floor_mod(360)
  match hue {
    15..=40 if chroma > 0.15 and lightness < 0.7 => ["red"]
    45..=75 if lightness > 0.87 => ["light"]
    45..=75 if lightness > 0.7 => ["tan"]
    45..=75 => ["brown"]
    80..=110 if chroma > 0.12 => ["yellow", "gold"]
    80..=110 if lightness > 0.9 => ["cream"]
    125..=170 => ["green"]
    215..=270 => ["blue"]
    290..=325 => ["purple"]
    0..=10 | 335..=359 if lightness > 0.7 => ["pink"]
    else => []
  }
}

// Returns a pixel of each thing that has a color, on a figure in the first part of every feature.
table pixel_of(thing: Str) -> (Int, Int) {
  "hat"    => (37, 15)
  "skin"   => (50, 50)
  "scarf"  => (50, 88)
  "coat"   => (30, 160)
  "paper"  => (40, 135)
  "ribbon" => (50, 135)
  else     => panic("the key names an unknown thing")
}

test "where the key says that a thing has a color, it's painted in that color" {
  part = each(Part.all.filter(part => part.feature.is_color))
  [name, thing] = part.words.trim_prefix("a ").words().list() else panic("not a color and a thing")
  (x, y) = pixel_of(thing)
  picture = paint(portrait(Figure.wearing([part]).look(:color), :color))
  expect picture[y * width + x] is some(color) and names_for(color).has(name)
}

// Colors could be told apart just by making some of them dark or gray.
test "what a figure wears is bright" {
  part = each(Part.all.filter(part => part.feature.is_color and part.feature != :skin_color))
  dye = dye_of(part) else panic("a color has no dye")
  (lightness, a, b) = Sight.ordinary.oklab(dye.hex)
  expect lightness >= 0.58
  expect (a * a + b * b).sqrt() >= 0.06 or part is :cream_paper
}

// A part that's painted by itself, and cropped to what it covers.
type Cutout { left: Int, top: Int, width: Int, height: Int, rows: List<List<Color?>> }

fn Cutout.new(part: Part) -> Cutout {
  box = Outline.path("M0 0 L{width} 0 L{width} {height} L0 {height} Z")
  pixels = paint(drawing(part, :red).map(shape => Shape { ..shape, within: box }))
  painted = List.filled_by(pixels.size, at => at).filter(at => pixels[at] is not none)
  if painted.is_empty() {
    return Cutout { left: 0, top: 0, width: 0, height: 0, rows: [] }
  }

  columns = painted.map(at => at % width).sorted()
  (left, right) = (columns[0], columns[columns.size - 1] + 1)
  (top, bottom) = (painted[0] / width, painted[painted.size - 1] / width + 1)
  rows = List.filled_by(bottom - top, y => copy pixels[(top + y) * width..][left..right])
  Cutout { left, top, width: right - left, height: bottom - top, rows }
}

fn Cutout.row(self, percent: Int) -> [Color?] { @rows[(@height - 1) * percent / 100] }

// Counts the pieces that a level line meets, this far down.
fn Cutout.across(self, percent: Int) -> Int { pieces(@row(percent)) }

// Counts the pieces that an upright line meets, this far from the left.
fn Cutout.down(self, percent: Int) -> Int {
  pieces(@rows.map(row => row[(@width - 1) * percent / 100]))
}

// Returns how much of a row is painted, as a percentage of the width.
fn Cutout.filled(self, percent: Int) -> Int {
  @row(percent).count(pixel => pixel is not none) * 100 / @width
}

fn pieces(pixels: [Color?]) -> Int {
  pixels.chunks_by(pixel => pixel is none).count(run => run[0] is not none)
}

// Whether a drawing is what these words would make a reader look for.
fn Cutout.fits(self, feature: Feature, words: Str) -> Bool {
  if @rows.is_empty() { return words == words_for_nothing(feature) }

  is_oblong = @filled(0) == 100 and @filled(100) == 100
  middle = @left + @width / 2
  match (feature, words) {
    (:hat, "a top hat") => @filled(10) > @filled(75) and @filled(90) == 100  // It has a brim.
    (:hat, "a bobble hat") => @across(25) == 1 and @filled(25) < 33
    (:hat, "a floppy hat") => middle != width / 2
    (:hat, "a crown") => @across(25) >= 3
    (:hat, "a hat with earflaps") => @across(75) == 2 and @across(90) == 2

    (:badge, "a star on the hat") => @across(0) == 1 and @across(90) == 2  // A point, and two legs.
    (:badge, "a heart on the hat") => @across(0) == 2 and @filled(25) == 100 and @filled(100) < 25
    (:badge, "holly on the hat") => @across(25) == 2 and @width >= 2 * @height

    (:earrings, "hoop earrings") => @row(50).has(:white)  // Each has a hole.
    (:earrings, "drop earrings") => @filled(25) * 3 <= @filled(50)

    (:glasses, "round glasses") => @across(75) == 4 and @filled(0) < 33
    (:glasses, "square glasses") => @across(75) == 4 and @filled(0) > 66
    (:glasses, "dark glasses") => @across(75) == 2

    (:eyes, "open eyes") => @across(25) == 2 and @across(75) == 2
    (:eyes, "closed eyes") => @height * 5 < @width
    (:eyes, "a wink") => @across(25) == 1 and @down(50) == 0

    (:mouth, "a smile") => @across(25) == 2 and @across(100) == 1  // Its ends turn up.
    (:mouth, "a laughing mouth") => @filled(25) == 100 and @across(75) == 1
    (:mouth, "a mustache") => @across(50) == 1 and @across(100) == 2

    (:scarf, "a scarf blowing left") => middle < width / 2
    (:scarf, "a scarf blowing right") => middle > width / 2
    (:scarf, "a scarf over the mouth") => @top < Cutout.new(:smile).top

    (:knit, "a striped scarf") | (:paper, "striped paper") => @rows.all(row => pieces(row) > 5)
    (:knit, "a dotted scarf") | (:paper, "dotted paper") =>
      @across(0) > 5 and @down(0) > 1 and @rows.any(row => pieces(row) == 0)
    (:paper, "checked paper") => @across(0) > 5 and @rows.any(row => pieces(row) == 1)

    (:parcel, "a square parcel") => is_oblong and (@width - @height).abs() * 5 < @width
    (:parcel, "a wide parcel") => is_oblong and @width * 3 > @height * 4
    (:parcel, "a round parcel") => @filled(0) < 33 and @filled(50) == 100 and @filled(100) < 33
    (:parcel, "a tall parcel") => is_oblong and @height * 3 > @width * 4

    (:ribbon, "one straight ribbon") => is_oblong
    (:ribbon, "crossed ribbons") => not is_oblong and @rows.all(row => pieces(row) == 1)
    (:ribbon, "two slanted ribbons") => @across(100) == 2 and @row(50)[0] is none

    (:topper, "a bow on the parcel") => @across(10) == 2
    (:topper, "a rosette on the parcel") => @across(10) == 1 and @filled(50) == 100
    (:topper, "a bell on the parcel") => @filled(50) < 75 and @filled(75) == 100  // Its rim flares.

    (:fastening, "coat buttons") => @down(50) == 0
    (:fastening, "a coat buckle") => @filled(50) == 100
    (:fastening, "coat laces") => @down(25) >= 3

    (:hem, "a furry hem") => @across(10) >= 4  // It's lumpy on top, too.
    (:hem, "a zigzag hem") => @across(75) >= 4 and @filled(100) < 10

    (:stockings, "striped stockings") => @down(0) >= 3

    (:shoes, "boots") => @down(10) == 1 and @down(25) == 1
    (:shoes, "curly shoes") => @filled(0) < 10  // The toes are higher than the ankles.
    (:shoes, "skates") => @down(25) == 2        // A blade runs below the sole.

    else => false
  }
}

table words_for_nothing(feature: Feature) -> Str? {
  :earrings  => "bare ears"
  :glasses   => "no glasses"
  :knit      => "a plain scarf"
  :paper     => "plain paper"
  :hem       => "a plain hem"
  :stockings => "plain stockings"
  else       => none
}

test "the key's words for a part fit its drawing, and no other that could be in its place" {
  part = each(Part.all.filter(part => not part.feature.is_color))
  fitting = part.feature.parts().filter(other => Cutout.new(other).fits(part.feature, part.words))
  expect fitting == [part]
}
