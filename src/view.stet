// Where the grid falls on a picture. A picture's origin is at the top left, and y points down.
import shading { Vec2, vec2 }
import ./grid { Grid, Point }

// The upper limit is twice the width of an 8K projector.
pub type Pixels = Int where 1 <= it <= 16_384

pub data View { grid: Grid, width: Pixels, height: Pixels }

// `size` is the number of pixels along the longer side.
pub fn View.new(grid: Grid, size: Pixels) -> View {
  steps = max(grid.width, grid.height)
  View {
    grid,
    width: (size * grid.width).ceil_div(steps),
    height: (size * grid.height).ceil_div(steps),
  }
}

pub fn View.size(self) -> Pixels { max(@width, @height) }

// Returns the size of one step of the grid, in pixels.
pub fn View.step(self) -> Vec2 {
  vec2(F32(@width) / F32(@grid.width), F32(@height) / F32(@grid.height))
}

pub fn View.place(self, point: Point) -> Vec2 {
  vec2(F32(point.x), F32(@grid.height - point.y)) * @step()
}

pub spec fn View.shows(self, place: Vec2) -> Bool {
  0.0 <= place.x <= F32(@width) and 0.0 <= place.y <= F32(@height)
}

pub fn pixel_center(x: Int, y: Int) -> Vec2 { vec2(F32(x) + 0.5, F32(y) + 0.5) }

expect View.new(Grid { width: 32, height: 18 }, 1920).height == 1080
expect View.new(Grid { width: 2, height: 4096 }, 100).width == 1
expect View.new(Grid { width: 8, height: 4 }, 80).place(Point { x: 2, y: 1 }) == vec2(20, 30)
