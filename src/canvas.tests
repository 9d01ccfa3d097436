// A small, slow painter, so that tests can judge a drawing by its pixels. A pixel is one unit.
import math { tau }
import ./art { height, width }
import ./crowds { sky_color }
import ./shapes { Color, Outline, Shape, line_width }
import ./sight { Sight }

// A pixel is none where nothing was painted.
pub fn paint(drawing: [Shape]) -> List<Color?> {
  var pixels: List<Color?> = List.filled(width * height, none)
  for shape in drawing {
    clip = shape.within.map(outline => flatten(outline))
    strokes = flatten(shape.outline)
    if shape.fill is some(fill) { stamp(edit pixels, inside(strokes), fill, clip) }
    if shape.is_inked { stamp(edit pixels, along(strokes), :ink, clip) }
  }

  pixels
}

// Returns the column and the row of each pixel that differs when both are put on white paper.
pub fn changed_pixels(a: [Color?], b: [Color?]) -> List<(Int, Int)> {
  var changed = List<(Int, Int)>()
  for at in 0..a.size {
    if (a[at] else :white) != (b[at] else :white) { changed.push((at % width, at / width)) }
  }

  changed
}

// Counts the pixels that plainly differ to every reader, whether the paper or the sky is behind
// them.
pub fn noticeable_pixels(a: [Color?], b: [Color?]) -> Int {
  changed_pixels(a, b).count(((x, y)) => {
    at = y * width + x
    [Color.white, sky_color].all(behind => can_tell_apart(a[at] else behind, b[at] else behind))
  })
}

// In Oklab, two colors that touch can just be told apart at about 0.02. A reader compares small
// patches across a page, so this asks for five times that.
const min_contrast = 0.1

// Whether every reader can, with ordinary sight or red-green color blindness.
pub fn can_tell_apart(first: Color, second: Color) -> Bool { is_distinct[Int(first)][Int(second)] }

const is_distinct: List<List<Bool>> = Color.all.map(first => Color.all.map(second => {
  Sight.all.all(sight => sight.contrast(first.hex, second.hex) >= min_contrast)
}))

pub data Point { x: F64, y: F64 }
pub type Stroke = List<Point>

fn stamp(edit pixels: List<Color?>, places: [(Int, Int)], color: Color, clip: List<Stroke>?) {
  for (x, y) in places {
    if clip is some(edge) and crossings(edge, y).count(at => at <= F64(x) + 0.5) % 2 == 0 {
      continue
    }

    if not (0 <= x < width and 0 <= y < height) { panic("the drawing leaves the figure's box") }
    pixels[y * width + x] = color
  }
}

pub fn flatten(outline: Outline) -> List<Stroke> {
  match outline {
    :path(path) =>
      path.split('M').filter(part => not part.is_empty()).map(part => follow("L{part}"))
    :oval(x, y, rx, ry) => [
      List.filled_by(25, step => {
        angle = tau * F64(step % 24) / 24.0
        Point { x: F64(x) + F64(rx) * angle.cos(), y: F64(y) + F64(ry) * angle.sin() }
      }),
    ]
  }
}

fn follow(path: Str) -> Stroke {
  var points = List<Point>()
  for command in path.replace("L", "|").replace("Q", "|").replace("Z", "|")[1..].split('|') {
    match command.words().map(word => word.to_float() else panic("not a number")) {
      [] => points.push(points[0])
      [x, y] => points.push(Point { x, y })
      [control_x, control_y, x, y] => {
        start = points[points.size - 1]
        control = Point { x: control_x, y: control_y }
        for step in 1..=8 {
          t = F64(step) / 8.0
          points.push(mix(mix(start, control, t), mix(control, Point { x, y }, t), t))
        }
      }
      else => panic("not a path command")
    }
  }

  points
}

fn mix(a: Point, b: Point, t: F64) -> Point {
  Point { x: a.x + (b.x - a.x) * t, y: a.y + (b.y - a.y) * t }
}

fn nearest(x: F64) -> Int { x.round().to_int() else panic("not a coordinate") }

// Returns where the closed strokes cross the middle of a row of pixels, from left to right.
fn crossings(strokes: [Stroke], row: Int) -> List<F64> {
  y = F64(row) + 0.5
  var found = List<F64>()
  for points in strokes {
    for at, a in points {
      b = points[(at + 1) % points.size]
      if (a.y < y) != (b.y < y) { found.push(mix(a, b, (y - a.y) / (b.y - a.y)).x) }
    }
  }

  found.sorted_by(x => x)
}

fn inside(strokes: [Stroke]) -> List<(Int, Int)> {
  rows = strokes.flat_map(points => points.map(point => nearest(point.y))).sorted()
  var places = List<(Int, Int)>()
  for y in rows[0]..rows[rows.size - 1] {
    for span in crossings(strokes, y).chunks(2) {
      for x in nearest(span[0])..nearest(span[1]) { places.push((x, y)) }
    }
  }

  places
}

fn along(strokes: [Stroke]) -> List<(Int, Int)> {
  var places = List<(Int, Int)>()
  for points in strokes {
    for at in 1..points.size {
      (a, b) = (points[at - 1], points[at])
      for y in nearest(min(a.y, b.y)) - 1..=nearest(max(a.y, b.y)) {
        for x in nearest(min(a.x, b.x)) - 1..=nearest(max(a.x, b.x)) {
          if is_on_line(Point { x: F64(x) + 0.5, y: F64(y) + 0.5 }, a, b) { places.push((x, y)) }
        }
      }
    }
  }

  places
}

fn is_on_line(point: Point, a: Point, b: Point) -> Bool {
  if a == b { return false }
  (dx, dy) = (b.x - a.x, b.y - a.y)
  t = ((point.x - a.x) * dx + (point.y - a.y) * dy) / (dx * dx + dy * dy)
  closest = mix(a, b, t.clamp(0.0, 1.0))
  ((closest.x - point.x).powi(2) + (closest.y - point.y).powi(2)).sqrt() <= line_width / 2.0
}
