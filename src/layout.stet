// Arranges a crowd in rows, as large as will fit. Figures never overlap, since one would then cover
// details of another.
import ./art
import ./puzzles { CrowdSize }

// A figure, with a gap on either side and its number below.
const cell_width = art.width + 4
const cell_height = art.height + 22

pub data Area { left: Int, top: Int, width: Int, height: Int }

pub data Layout {
  scale: F64,
  row_tops: List<Int>,
  corners: List<(Int, Int)>,  // The top left of each figure, in reading order.
}

// Returns the SVG transform from a figure's own units to its place.
pub fn Layout.transform(self, place: Int) -> Text {
  (x, y) = @corners[place]
  "translate({x} {y}) scale({@scale})"
}

pub fn arrange(size: CrowdSize, area: Area) -> Layout {
  var rows = 1
  for candidate in 2..=size {
    if percent_scale(size, candidate, area) > percent_scale(size, rows, area) { rows = candidate }
  }

  percent = percent_scale(size, rows, area)
  step_across = area.width / size.ceil_div(rows)
  step_down = area.height / rows
  var layout = Layout { scale: F64(percent) / 100.0, row_tops: [], corners: [] }
  for row in 0..rows {
    // Any short rows are spread among the full ones, and centered.
    count = size * (row + 1) / rows - size * row / rows
    row_width = (count - 1) * step_across + art.width * percent / 100
    left = area.left + (area.width - row_width) / 2
    top = area.top + row * step_down + (step_down - cell_height * percent / 100) / 2
    layout.row_tops.push(top)
    for column in 0..count { layout.corners.push((left + column * step_across, top)) }
  }

  layout
}

fn percent_scale(size: Int, rows: Int, area: Area) -> Int {
  min(area.width / size.ceil_div(rows) * 100 / cell_width, area.height / rows * 100 / cell_height)
}

test "forty figures stand in five rows" {
  expect arrange(40, Area { left: 0, top: 0, width: 760, height: 1000 }).row_tops.size == 5
}

test "every figure is inside the area, and none overlaps another" {
  size = each(12..=120)
  area = Area { left: 40, top: 130, width: 760, height: each(700, 850, 1000) }
  layout = arrange(size, area)
  (width, height) = (F64(art.width) * layout.scale, F64(cell_height) * layout.scale)
  expect layout.corners.size == size
  for place, (x, y) in layout.corners {
    expect x >= area.left and F64(x) + width <= F64(area.left + area.width)
    expect y >= area.top and F64(y) + height <= F64(area.top + area.height)
    for (other_x, other_y) in layout.corners[..place] {
      expect F64((x - other_x).abs()) >= width or F64((y - other_y).abs()) >= height
    }
  }
}
