// Reads a sheet as an SVG viewer would, into a list of the marks that it paints. It panics at
// anything that it doesn't know, so that no tag or attribute can change the picture unnoticed.
import ./canvas { flatten }
import ./shapes { Outline }

pub type Form = shape(Outline) | words(text: Text, x: Int, y: Int)

// What an element sets, or inherits from the groups around it.
pub data Style {
  transform: Transform = Transform {},
  fill: Text = "#000000",
  stroke: Text = "none",
  stroke_width: F64 = 1.0,
  is_dashed: Bool = false,
  font_size: F64 = 16.0,
  opacity: F64 = 1.0,
  clips: List<Outline> = [],
  classes: List<Text> = [],
}

pub data Mark { form: Form, style: Style }

pub data Transform { x_scale: F64 = 1.0, y_scale: F64 = 1.0, x: F64 = 0.0, y: F64 = 0.0 }

pub data Bounds { left: F64 = 0.0, top: F64 = 0.0, right: F64, bottom: F64 }

pub const units_per_mm = 4.0
pub const a4 = Bounds { right: 210.0 * units_per_mm, bottom: 297.0 * units_per_mm }

// Later marks are painted over earlier ones. If the sheet comes `after` another in one document,
// an id that both of them define has the other's meaning.
pub fn marks_on(sheet: Str, after: Str? = none) -> List<Mark> {
  var clips = clipping_paths(sheet)
  if after is some(earlier) {
    for url, outline in clipping_paths(earlier) { clips[url] = outline }
  }

  var marks = List<Mark>(), open: List<Style> = [Style {}]
  for tag in tags_in(sheet.cut_text("<defs>").0) {
    if tag.name.starts_with("/") {
      _ = open.pop()
      continue
    }

    var style = copy open[open.size - 1]
    for name, value in tag.attributes { style.set(name, value, clips) }
    if not tag.is_empty { open.push(style) }
    if tag.form() is some(form) { marks.push(Mark { form, style }) }
  }

  marks
}

// An average letter's width, for its font's size. In Times it's 0.39, and other fonts are wider.
pub const letter_width = 0.46

// Returns where a mark is on the sheet, ignoring any clip.
pub fn Mark.bounds(self) -> Bounds {
  @style.transform.place(match @form {
    :shape(outline) => bounds_of(outline)
    :words(text, x, y) => {
      size = @style.font_size
      reach = F64(text.char_count()) * size * letter_width / 2.0
      (top, bottom) = (F64(y) - size * 0.8, F64(y) + size * 0.2)
      Bounds { left: F64(x) - reach, top, right: F64(x) + reach, bottom }
    }
  })
}

pub fn Bounds.overlaps(self, other: Bounds) -> Bool {
  @left < other.right and other.left < @right and @top < other.bottom and other.top < @bottom
}

pub fn Bounds.holds(self, other: Bounds) -> Bool {
  @left <= other.left and other.right <= @right and @top <= other.top and other.bottom <= @bottom
}

pub fn Transform.place(self, bounds: Bounds) -> Bounds {
  around([
    (@x + @x_scale * bounds.left, @y + @y_scale * bounds.top),
    (@x + @x_scale * bounds.right, @y + @y_scale * bounds.bottom),
  ])
}

fn bounds_of(outline: Outline) -> Bounds {
  around(flatten(outline).flat_map(points => points.map(point => (point.x, point.y))))
}

fn around(points: [(F64, F64)]) -> Bounds {
  xs = points.map(point => point.0).sorted_by(x => x)
  ys = points.map(point => point.1).sorted_by(y => y)
  Bounds { left: xs[0], top: ys[0], right: xs[xs.size - 1], bottom: ys[ys.size - 1] }
}

fn Style.set(edit self, attribute: Str, value: Str, clips: Map<Text, Outline>) {
  match attribute {
    "fill" => @fill = value
    "stroke" => @stroke = value
    "stroke-width" => @stroke_width = number(value)
    "stroke-dasharray" => @is_dashed = true
    "font-size" => @font_size = number(value)
    "opacity" => @opacity *= number(value)
    "class" => @classes.push(value)
    "clip-path" => @clips.push(clips.get(value) else panic("a clipping path isn't defined"))
    "transform" if @clips.is_empty() => @transform.apply(value)

    // These give a mark's form.
    "d" | "cx" | "cy" | "rx" | "ry" | "x" | "y" | "width" | "height" => {}

    // These can't move or hide a mark.
    "xmlns" | "font-family" | "font-weight" | "font-style" => {}
    "stroke-linejoin" | "stroke-linecap" if value == "round" => {}
    "text-anchor" if value == "middle" => {}
    "viewBox" if value == "0 0 {a4.right} {a4.bottom}" => {}
    else => panic("an attribute isn't known")
  }
}

fn Transform.apply(edit self, steps: Str) {
  for step in steps.trim_suffix(")").split(')') {
    (name, some(arguments)) = step.trim().cut('(') else panic("a transform has no arguments")
    (x_scale, y_scale, x, y) = match arguments.words().map(word => number(word)) {
      [across, down] if name == "translate" => (1.0, 1.0, across, down)
      [scale] if name == "scale" => (scale, scale, 0.0, 0.0)
      [a, b, c, d, e, f] if name == "matrix" and b == 0.0 and c == 0.0 => (a, d, e, f)
      else => panic("a transform isn't known")
    }

    @x += @x_scale * x
    @y += @y_scale * y
    @x_scale *= x_scale
    @y_scale *= y_scale
  }
}

fn number(text: Str) -> F64 { text.to_float() else panic("not a number") }

// Returns each path by the URL that refers to it.
pub fn clipping_paths(sheet: Str) -> Map<Text, Outline> {
  definitions = sheet.cut_text("<defs>").1 else panic("there are no definitions")
  listed = definitions.strip_suffix("</defs>\n</svg>\n") else panic("the definitions aren't last")
  var paths = Map<Text, Outline>()
  for tags in tags_in(listed).chunks(3) {
    url = "url(#{tags[0].value("id")})"
    if tags[0].name != "clipPath" or paths.has(url) { panic("not a new clipping path") }
    some(:shape(outline)) = tags[1].form() else panic("a clipping path has no outline")
    paths[url] = outline
  }

  paths
}

data Tag {
  name: Text,
  attributes: Map<Text, Text>,
  is_empty: Bool,  // Whether it closes itself.
  text_after: Text,
}

fn tags_in(source: Str) -> List<Tag> {
  source.split('<').list()[1..].map(piece => {
    (inside, some(text_after)) = piece.cut('>') else panic("a tag doesn't end")
    (name, rest) = inside.cut(' ')
    var attributes = Map<Text, Text>()
    for pair in (rest else "").split('\'').list().chunks(2) {
      if pair is [label, value] { attributes[label.trim().trim_suffix("=")] = value }
    }

    Tag { name, attributes, is_empty: inside.ends_with("/"), text_after }
  })
}

fn Tag.form(self) -> Form? {
  match @name {
    "path" => :shape(:path(@value("d")))
    "ellipse" => :shape(:oval(@int("cx"), @int("cy"), @int("rx"), @int("ry")))
    "rect" => {
      (width, height) = (@int("width"), @int("height"))
      :shape(:path("M0 0 L{width} 0 L{width} {height} L0 {height} Z"))
    }
    "text" => :words(@text_after, @int("x"), @int("y"))
    "svg" if @value("width") == "210mm" and @value("height") == "297mm" => none
    "g" | "title" => none
    else => panic("a tag isn't known")
  }
}

fn Tag.value(self, name: Str) -> Text {
  @attributes.get(name) else panic("an attribute is missing")
}

fn Tag.int(self, name: Str) -> Int { @value(name).to_int() else panic("not a whole number") }

test "a mark takes its place, its clip and its opacity from the groups around it" {
  marks = marks_on(
    "<g transform='translate(10 20) scale(2)' opacity='0.5'>"
      + "<g transform='translate(1 1)' opacity='0.5' clip-path='url(#a)'>"
      + "<path d='M0 0 L3 4'/></g></g><text x='5' y='6'>hi</text>"
      + "<defs><clipPath id='a'><ellipse cx='1' cy='2' rx='3' ry='4'/></clipPath></defs>\n</svg>\n"
  )
  expect marks[0].bounds() == Bounds { left: 12.0, top: 22.0, right: 18.0, bottom: 30.0 }
  expect marks[0].style.clips == [:oval(1, 2, 3, 4)] and marks[0].style.opacity == 0.25
  expect marks[1..] == [Mark { form: :words("hi", 5, 6), style: Style {} }]
}
