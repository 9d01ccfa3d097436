// Arranges a crowd in rows, as large as will fit. Figures never overlap, since one would then cover
// details of another.
import ./art
import ./puzzles { CrowdSize }

// A figure, with a gap on either side and its number below.
const cell_width = art.width + 4
const cell_height = art.height + 22

pub data Area { left: Int, top: Int, width: Int, height: Int }

pub fn Area.right(self) -> Int { @left + @width }

pub fn Area.bottom(self) -> Int { @top + @height }

// What's left of a sheet between its heading and its footer.
pub const body = Area { left: 40, top: 134, width: 760, height: 1000 }

pub type Layout {
  pub readonly scale: F64,
  step_across: Int,  // From one column to the next.
  step_down: Int,    // From one row to the next.
  pub readonly row_tops: List<Int>,
  pub readonly corners: List<(Int, Int)>,  // The top left of each figure, in reading order.
}

// Returns the SVG transform from a figure's own units to a place with this top left corner.
pub fn transform_to(corner: (Int, Int), scale: F64) -> Text {
  "translate({corner.0} {corner.1}) scale({scale})"
}

pub fn Layout.transform(self, place: Int) -> Text { transform_to(@corners[place], @scale) }

// Whether two figures are in adjoining rows, and less than a column apart. So the half step beside
// a short row counts, and a true diagonal doesn't.
pub fn Layout.are_stacked(self, first: Int, second: Int) -> Bool {
  (a, b) = (@corners[first], @corners[second])
  (a.1 - b.1).abs() == @step_down and (a.0 - b.0).abs() < @step_across
}

pub fn arrange(size: CrowdSize, area: Area) -> Layout {
  claim result.corners.size == size

  var rows = 1
  for candidate in 2..=size {
    if percent_scale(size, candidate, area) > percent_scale(size, rows, area) { rows = candidate }
  }

  percent = percent_scale(size, rows, area)
  step_across = area.width / size.ceil_div(rows)
  step_down = area.height / rows
  scale = F64(percent) / 100.0
  var layout = Layout { scale, step_across, step_down, row_tops: [], corners: [] }
  for row in 0..rows {
    invariant layout.corners.size == size * row / rows

    // Any short rows are spread among the full ones, and centered.
    count = size * (row + 1) / rows - size * row / rows
    row_width = (count - 1) * step_across + art.width * percent / 100
    left = area.left + (area.width - row_width) / 2
    top = area.top + row * step_down + (step_down - cell_height * percent / 100) / 2
    layout.row_tops.push(top)
    for column in 0..count { layout.corners.push((left + column * step_across, top)) }
  }

  layout
}

fn percent_scale(size: Int, rows: Int, area: Area) -> Int {
  min(area.width / size.ceil_div(rows) * 100 / cell_width, area.height / rows * 100 / cell_height)
}

test "forty figures stand in five rows" {
  expect arrange(40, Area { left: 0, top: 0, width: 760, height: 1000 }).row_tops.size == 5
}

test "every figure is inside the area, and none overlaps another" {
  size = each(12..=120)
  area = Area { left: 40, top: 130, width: 760, height: each(700, 850, 1000) }
  layout = arrange(size, area)
  (width, height) = (F64(art.width) * layout.scale, F64(cell_height) * layout.scale)
  expect layout.corners.size == size
  for place, (x, y) in layout.corners {
    expect x >= area.left and F64(x) + width <= F64(area.left + area.width)
    expect y >= area.top and F64(y) + height <= F64(area.top + area.height)
    for (other_x, other_y) in layout.corners[..place] {
      expect F64((x - other_x).abs()) >= width or F64((y - other_y).abs()) >= height
    }
  }
}
