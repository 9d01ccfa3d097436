// Flat, outlined shapes, and how they're written as SVG.
import markup
import ./figures { Mode }

// A red-green color-blind reader tells red from green, pink from sky and cream from mint mostly by
// their lightness, so keep those apart. portraits.tests checks every pair that matters.
pub table Color | hex: Str {
  ink           | "#000000"
  white         | "#ffffff"
  red           | "#dd3a32"
  green         | "#4fc07e"
  blue          | "#4a8fdb"
  gold          | "#f9c22e"
  pink          | "#f48fb9"
  sky           | "#a8e5fb"
  cream         | "#fff6dc"
  mint          | "#94dc8c"
  lilac         | "#c9a7f0"
  peach         | "#ffdfc4"
  tan           | "#e5ad7a"
  brown         | "#b0764c"
  blush         | "#ee8f7f"
  haze          | "#e3f2fb"
  marker        | "#d4007a"
}

pub type Outline =
  | path(Text)  // SVG path data, in which only M, L, Q and Z are used.
  | oval(x: Int, y: Int, x_radius: Int, y_radius: Int)

pub const line_width = 1.6

pub data Shape {
  outline: Outline,
  fill: Color?,
  is_inked: Bool = true,    // Whether a line is drawn along the outline.
  within: Outline? = none,  // Nothing is painted outside this.
}

pub fn patch(fill: Color, path: Str) -> Shape { Shape { outline: :path(path), fill } }

pub fn line(path: Str) -> Shape { Shape { outline: :path(path), fill: none } }

pub fn oval(fill: Color?, x: Int, y: Int, x_radius: Int, y_radius: Int) -> Shape {
  Shape { outline: :oval(x, y, x_radius, y_radius), fill }
}

pub fn circle(fill: Color?, x: Int, y: Int, radius: Int) -> Shape {
  oval(fill, x, y, radius, radius)
}

pub fn Shape.without_ink(self) -> Shape { Shape { ..self, is_inked: false } }

// Returns this shape with a pattern printed on it, up to its edge.
pub fn Shape.printed_with(self, pattern: [Shape]) -> List<Shape> {
  var layers: List<Shape> = [@without_ink()]
  for mark in pattern { layers.push(Shape { ..mark, within: @outline }) }
  layers.push(Shape { ..self, fill: none })
  layers
}

// In black and white, every fill but ink turns white.
pub fn for_mode(drawing: [Shape], mode: Mode) -> List<Shape> {
  drawing.map(shape => {
    keeps_fill = mode is :color or shape.fill is none | some(:ink)
    if keeps_fill { shape } else { Shape { ..shape, fill: :white } }
  })
}

// Writes the shapes of one SVG file, and remembers the clipping paths that they refer to.
pub type Pen { series: u64, clips: List<Outline> }

// `series` goes in every id, to keep it apart from those of other pictures in the same document.
pub fn Pen.new(series: u64) -> Pen { Pen { series, clips: [] } }

// Later shapes are painted over earlier ones.
pub fn Pen.draw(edit self, drawing: [Shape]) -> Html {
  elements = drawing.map(shape => @element(shape))
  "<g stroke-width='{line_width}' stroke-linejoin='round' stroke-linecap='round'>{elements}</g>"
}

// Shows only the part of a picture that's inside the outline.
pub fn Pen.clip(edit self, picture: Html, outline: Outline) -> Html {
  @clips.push_unique(outline)
  id = @clips.find(outline) else panic("the outline was just added")
  "<g clip-path='url(#clip{@series}-{id})'>{picture}</g>"
}

// The file has to include this, so call it after the last `draw`.
pub fn Pen.definitions(self) -> Html {
  var paths = List<Html>()
  for id, outline in @clips {
    paths.push("<clipPath id='clip{@series}-{id}'>{outline.element("none", "none")}</clipPath>")
  }

  "<defs>{paths}</defs>"
}

fn Pen.element(edit self, shape: Shape) -> Html {
  stroke = if shape.is_inked { Color.ink.hex } else { "none" }
  element = shape.outline.element(shape.fill?.hex else "none", stroke)
  if shape.within is some(outline) { @clip(element, outline) } else { element }
}

pub fn Outline.element(self, fill: Str, stroke: Str) -> Html {
  match self {
    :path(path) => "<path d='{path}' fill='{fill}' stroke='{stroke}'/>"
    :oval(x, y, rx, ry) =>
      "<ellipse cx='{x}' cy='{y}' rx='{rx}' ry='{ry}' fill='{fill}' stroke='{stroke}'/>"
  }
}

test "shapes are written in the order that they're painted" {
  var pen = Pen.new(7)
  expect pen.draw([circle(:red, 1, 2, 3).without_ink(), line("M0 0 L5 5")])
    .text()
    .contains(
      "<ellipse cx='1' cy='2' rx='3' ry='3' fill='#dd3a32' stroke='none'/>"
        + "<path d='M0 0 L5 5' fill='none' stroke='#000000'/>"
    )
}

test "a pattern is clipped to its shape, and equal shapes share a clip" {
  var pen = Pen.new(7)
  ball = circle(:red, 5, 5, 4).printed_with([line("M0 0 L9 9")])
  first = pen.draw(ball)
  expect first.text().contains("<g clip-path='url(#clip7-0)'><path d='M0 0 L9 9'")
  expect pen.draw(ball).text() == first.text()
  expect pen.definitions().text().count("<clipPath id='clip7-0'><ellipse cx='5'") == 1
  expect not pen.definitions().text().contains("clip7-1")
}
