// Reads back what a sheet shows.
import ./art
import ./shapes { Color, Shape, line_width }
import ./viewer { Bounds, Mark, Style, a4, units_per_mm }

// No page draws its figures smaller than this, as pages.tests checks.
pub const smallest_scale = 0.48

// Nor does any page, on either paper, print one unit of a figure smaller than this.
pub const smallest_unit_mm = 0.116

// A figure as it's written on a sheet.
pub data Printed { transform: Text, drawing: Text, caption: Text }

pub fn figures_on(sheet: Str) -> List<Printed> {
  sheet.split_text("<g class='figure'").list()[1..].map(group => {
    lines = group.lines()
    Printed {
      transform: between(lines[0], "'", "'"),
      drawing: lines[1],
      caption: between(lines[2], ">", "</text>"),
    }
  })
}

// Solves a page from its SVG alone.
pub fn twins_on(page: Str) -> List<Int> {
  printed = figures_on(page)
  printed.filter_map(figure => {
    is_twin = printed.count(other => other.drawing == figure.drawing) == 2
    if is_twin { figure.caption.to_int() } else { none }
  })
}

pub fn between(text: Str, start: Str, end: Str) -> Text {
  rest = text.cut_text(start).1 else panic("the start is missing")
  rest.cut_text(end).0
}

pub fn is_black_and_white(sheet: Str) -> Bool {
  others = sheet.replace("#000000", "").replace("#ffffff", "").replace("#clip", "")
  paints = viewer.marks_on(sheet).flat_map(mark => [mark.style.fill, mark.style.stroke])
  not others.contains("#") and paints.all(paint => paint is "none" | "#000000" | "#ffffff")
}

// A viewer shows nothing of an SVG file whose tags don't pair up.
pub fn tags_pair_up(sheet: Str) -> Bool {
  var open = List<Text>()
  for piece in sheet[1..].split('<') {
    tag = piece.cut('>').0
    if tag.strip_prefix("/") is some(name) {
      if open.pop() != name { return false }
    } else if not tag.ends_with("/") {
      open.push(tag.cut(' ').0)
    }
  }

  open.is_empty()
}

// Returns the marks of each figure, which end with its number.
pub fn figure_marks(marks: [Mark]) -> List<List<Mark>> {
  var found = List<List<Mark>>(), figure = List<Mark>()
  for mark in marks {
    if not mark.style.classes.has("figure") { continue }
    figure.push(mark)
    if mark.form is :words(_, _, _) { found.push(replace(edit figure, [])) }
  }

  found
}

pub fn words_in(marks: [Mark]) -> List<Text> {
  marks.filter_map(mark => if mark.form is :words(text, _, _) { text } else { none })
}

// Returns the marks of each answer, which begin with its heading.
pub fn answers_on(sheet: Str) -> List<List<Mark>> {
  var found = List<List<Mark>>()
  for mark in viewer.marks_on(sheet) {
    if mark.form is :words(text, _, _) and text.starts_with("Puzzle ") { found.push([]) }
    if not found.is_empty() { found[found.size - 1].push(mark) }
  }

  found
}

// Turns marks back into the shapes that the pixel tests judge.
pub fn shapes_of(marks: [Mark]) -> List<Shape> {
  marks.filter_map(mark => {
    :shape(outline) = mark.form else return none
    style = mark.style
    fill = Color.all.first_where(color => color.hex == style.fill)
    expect (fill is none) == (style.fill == "none")
    expect style.stroke is "none" | "#000000"
      and style.stroke_width == line_width
      and not style.is_dashed
    expect style.clips.size <= 1 and style.transform == marks[0].style.transform
    Shape { outline, fill, is_inked: style.stroke != "none", within: style.clips.first() }
  })
}

// Returns the box that a figure is drawn in. The painter in canvas.tests refuses to leave it.
pub fn box_of(figure: [Mark]) -> Bounds {
  figure[0].style.transform.place(Bounds { right: F64(art.width), bottom: F64(art.height) })
}

// Expects each figure and each line of text to be on the paper, in a place of its own, with nothing
// painted over it.
pub fn expect_nothing_hidden(marks: [Mark]) {
  lines = marks.filter(mark => mark.form is :words(_, _, _))
  expect lines.filter(line => not is_legible(line.style)) == []

  boxes = figure_marks(marks).map(figure => box_of(figure)) + lines.map(line => line.bounds())
  for at, box in boxes {
    expect a4.holds(box)
    expect boxes[..at].filter(other => other.overlaps(box)) == []
  }

  first = marks.find_where(mark => mark.style.classes.has("figure")) else panic("there's no crowd")
  expect marks[first..].all(mark => mark.style.classes.has("figure") or mark.form is not :shape(_))
}

// A figure's number shrinks with its figure, so it may be smaller than a sentence.
fn is_legible(style: Style) -> Bool {
  size_mm = style.font_size * style.transform.y_scale / units_per_mm
  least_mm = if style.classes.has("figure") { 1.0 } else { 2.5 }
  style.fill == "#000000" and style.opacity == 1.0 and size_mm >= least_mm
}

// Ids are shared by a whole document, so expects each to have one meaning on all of these sheets.
pub fn expect_ids_to_agree(sheets: [Text]) {
  var meanings = Map<Text, shapes.Outline>()
  for sheet in sheets {
    paths = viewer.clipping_paths(sheet)
    expect sheet.count(" id=") == paths.size
    for url, outline in paths { expect meanings.get_or_insert(url, outline) == outline }
  }
}

// Returns an A4 sheet with just its outer size changed to A5's. A viewer reduces the rest to fit.
pub fn reduced_to_a5(sheet: Str) -> Text {
  (start, some(rest)) = sheet.cut_text("width='210mm' height='297mm'") else panic("it isn't A4")
  "{start}width='148mm' height='210mm'{rest}"
}

// Returns how long one unit of a page's figures is in print, measured from its SVG alone.
pub fn figure_unit_mm(page: Str) -> F64 {
  across = number_in(page, " width='", "mm'") / a4.right
  down = number_in(page, " height='", "mm'") / a4.bottom
  expect between(page, " viewBox='", "'") == "0 0 {a4.right} {a4.bottom}"
  min(across, down) * number_in(figures_on(page)[0].transform, "scale(", ")")
}

fn number_in(text: Str, start: Str, end: Str) -> F64 {
  between(text, start, end).to_float() else panic("not a number")
}
