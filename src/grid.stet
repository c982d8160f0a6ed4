// The grid that the voltage is solved on. Its origin is at the bottom left, and y points up.

// The most steps along a side. A bolt on a grid this fine already takes hours.
pub const max_steps = 4096

pub type Coordinate = Int where 0 <= it <= max_steps
pub type Span = Int where 2 <= it <= max_steps

pub data Point { x: Coordinate, y: Coordinate }

// The sizes count steps, so a grid has points on all four of its edges.
pub data Grid { width: Span, height: Span }

pub fn Point.is_next_to(self, other: Point) -> Bool {
  self != other and -1 <= @x - other.x <= 1 and -1 <= @y - other.y <= 1
}

pub fn Grid.has(self, point: Point) -> Bool { point.x <= @width and point.y <= @height }

// Returns the points that are one step away, straight or diagonally.
pub fn Grid.neighbors(self, center: Point) -> List<Point> {
  claim every point in result { @has(point) and point.is_next_to(center) }
  claim every point: Point {
    if @has(point) and point.is_next_to(center) { result.has(point) }
  }

  var points = List<Point>()
  for (right, up) in [(-1, -1), (0, -1), (1, -1), (-1, 0), (1, 0), (-1, 1), (0, 1), (1, 1)] {
    x = center.x + right
    y = center.y + up
    if 0 <= x <= @width and 0 <= y <= @height { points.push(Point { x, y }) }
  }

  points
}

expect Grid { width: 2, height: 2 }.neighbors(Point { x: 1, y: 1 }).size == 8

expect Grid { width: 2, height: 2 }.neighbors(Point { x: 2, y: 0 })
  == [Point { x: 1, y: 0 }, Point { x: 1, y: 1 }, Point { x: 2, y: 1 }]
