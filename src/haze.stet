// Soft light that's spread over the picture. It has no fine detail, so it's kept in cells that are
// larger than pixels.
import shading { Vec2, fract, mix, vec2 }
import ./brightness { full }
import ./grid
import ./strokes { Stroke }
import ./view { View, pixel_center }

const max_cells_along = 960

pub type Haze {
  columns: Size,
  rows: Size,
  cell_size: F32,  // in pixels
  cells: List<F32>,
}

// Makes a haze from its value at each place in the picture.
pub fn Haze.of(view: View, value: fn(Vec2) -> F32) -> Haze {
  cell_size = max(2, view.size().ceil_div(max_cells_along))
  (columns, rows) = (view.width.ceil_div(cell_size), view.height.ceil_div(cell_size))
  cells = List.filled_by(
    columns * rows,
    at => value(pixel_center(at % columns, at / columns) * F32(cell_size)),
  )
  Haze { columns, rows, cell_size: F32(cell_size), cells }
}

// Returns the value at a place in the picture, blended from the four nearest cells.
pub fn Haze.at(self, place: Vec2) -> F32 {
  cell = (place / @cell_size - 0.5).max(Vec2.zero())
  (left, top) = (cell.x.to_int_clamped(0, @columns - 1), cell.y.to_int_clamped(0, @rows - 1))
  (right, bottom) = (min(left + 1, @columns - 1), min(top + 1, @rows - 1))
  upper = mix(@cells[top * @columns + left], @cells[top * @columns + right], fract(cell.x))
  lower = mix(@cells[bottom * @columns + left], @cells[bottom * @columns + right], fract(cell.x))
  mix(upper, lower, fract(cell.y))
}

// Spreads each value evenly over those within `radius` of it. What goes past an end is lost.
fn box_blur(values: [F32], radius: Size) -> List<F32> {
  var sums = List.filled(values.size + 1, 0.0)
  for at, value in values { sums[at + 1] = sums[at] + F64(value) }
  List.filled_by(values.size, at => {
    F32((sums[min(at + radius + 1, values.size)] - sums[max(at - radius, 0)]) / F64(2 * radius + 1))
  })
}

// Blurs each row and makes it a column, so doing this twice blurs both ways. Three boxes come
// close to a bell curve.
fn Haze.blurred_and_turned(self, radius: Size) -> Haze {
  var cells = List.filled(@cells.size, F32(0))
  for y in 0..@rows {
    row = @cells[y * @columns..(y + 1) * @columns]
    for x, value in box_blur(box_blur(box_blur(row, radius), radius), radius) {
      cells[x * @rows + y] = value
    }
  }

  Haze { columns: @rows, rows: @columns, cell_size: @cell_size, cells }
}

// `spread` is a share of the picture's longer side. `strength` is about the light that the halo
// has at the middle of a long, straight line of full level.
pub data Halo { spread: F32, strength: F32 }

// Returns the light that the strokes cast around them.
pub fn glow(lines: [Stroke], halos: [Halo], view: View) -> Haze {
  var source = Haze.of(view, _ => 0.0), total = copy source
  for line in lines { source.add_line(line) }
  for halo in halos {
    radius = (halo.spread * F32(view.size()) / source.cell_size).to_int_clamped(1, max_cells_along)
    gain = halo.strength * 4.0 / 3.0 * F32(2 * radius + 1)
    for at, light in source.blurred_and_turned(radius).blurred_and_turned(radius).cells {
      total.cells[at] += gain * light
    }
  }

  total
}

fn Haze.add_line(edit self, line: Stroke) {
  length = (line.to - line.from).length() / @cell_size
  pieces = (8.0 * length).to_int_clamped(0) + 1
  level = F32(line.level) / F32(full)
  for piece in 0..pieces {
    cell = line.from.mix(line.to, (F32(piece) + 0.5) / F32(pieces)) / @cell_size
    at = cell.y.to_int_clamped(0, @rows - 1) * @columns + cell.x.to_int_clamped(0, @columns - 1)
    @cells[at] += level * level * length / F32(pieces)
  }
}

test "a line's glow is even on both sides, and fades with distance" {
  view = View.new(grid.Grid { width: 10, height: 8 }, 100)
  line = Stroke { from: vec2(51, 0), to: vec2(51, 80), level: full }
  light = glow([line], [Halo { spread: 0.06, strength: 2.0 }], view)
  expect light.at(vec2(51, 40)).is_near(2.0, 0.05)
  expect light.at(vec2(43, 40)).is_near(light.at(vec2(59, 40)), 0.001)
  expect light.at(vec2(51, 40)) > light.at(vec2(59, 40)) > light.at(vec2(67, 40)) > 0.0
  expect light.at(vec2(99, 40)) == 0.0
}
