// The grounded things that a bolt can strike, and which of them each point of the grid is part of.
import ./grid { Coordinate, Grid, Point }

pub const ground_name = "open ground"

pub type Kind = ground | roof | spire | rod

// An object is solid from its outline down to the ground. The outline runs from left to right, and
// a rod's is just its tip.
pub data Object { name: Text, kind: Kind, outline: List<Point> }

// Says whether a point is straight below a corner of the outline, or on or below one of its lines.
pub spec fn is_under(outline: [Point], x: Int, y: Int) -> Bool {
  any index in 0..outline.size {
    (outline[index].x == x and y <= outline[index].y)
      or (index > 0 and is_under_line(outline[index - 1], outline[index], x, y))
  }
}

spec fn is_under_line(left: Point, right: Point, x: Int, y: Int) -> Bool {
  left.x < x < right.x and (y - left.y) * (right.x - left.x) <= (right.y - left.y) * (x - left.x)
}

// Returns the object's highest point in this column, or none if it doesn't stand there.
pub fn Object.top(self, x: Int) -> Int? {
  claim if result is some(top) { top >= 0 }
  claim every y: Size {
    (result is some(top) and y <= top) == is_under(@outline, x, y)
  }

  var highest: Int? = none
  for index, right in @outline {
    left = @outline[max(index - 1, 0)]
    if not (left.x < x < right.x or x == right.x) { continue }

    // Rounding down keeps every grounded point inside the shape that's drawn.
    y: Int = if x == right.x {
      right.y
    } else {
      (left.y * (right.x - x) + right.y * (x - left.x)) / (right.x - left.x)
    }

    highest = max(highest else y, y)
  }

  highest
}

pub fn Object.covers(self, point: Point) -> Bool {
  claim result == is_under(@outline, point.x, point.y)

  @top(point.x) is some(top) and point.y <= top
}

pub type Skyline { pub readonly grid: Grid, pub readonly objects: List<Object> }
  // The whole bottom edge is grounded, so there's always something to strike.
  claim @objects.size > 0
    and every x in 0..=@grid.width { is_under(@objects[@objects.size - 1].outline, x, 0) }

// Adds the open ground, as the last object.
pub fn Skyline.new(grid: Grid, take built: List<Object>) -> Skyline {
  claim result.grid == grid and result.objects.size == old built.size + 1
  claim (old built).is_prefix_of(result.objects)
  claim every point: Point {
    result.objects[old built.size].covers(point) == (point.y == 0 and grid.has(point))
  }

  outline: List<Point> = [Point { x: 0, y: 0 }, Point { x: grid.width, y: 0 }]
  built.push(Object { name: ground_name, kind: :ground, outline })
  Skyline { grid, objects: built }
}

// Returns the highest grounded point in a column of the grid.
pub fn Skyline.top(self, x: Int) -> Int {
  claim every point: Point {
    if point.x == x { @is_grounded(point) == (point.y <= result) }
  }

  @objects.filter_map(object => object.top(x)).max() else panic("the ground spans the grid")
}

pub fn Skyline.is_grounded(self, point: Point) -> Bool {
  claim result == any object in @objects { is_under(object.outline, point.x, point.y) }

  @objects.any(object => object.covers(point))
}

spec fn is_next_to_air(skyline: Skyline, point: Point) -> Bool {
  any air: Point {
    skyline.grid.has(air) and air.is_next_to(point) and not skyline.is_grounded(air)
  }
}

// Says whether the object at this position has a point on the grid that's next to open air.
pub spec fn is_exposed(skyline: Skyline, object: Size) -> Bool {
  object < skyline.objects.size and any point: Point {
    skyline.grid.has(point)
      and is_under(skyline.objects[object].outline, point.x, point.y)
      and is_next_to_air(skyline, point)
  }
}

pub fn Skyline.hides(self, object: Size) -> Bool {
  require object < @objects.size
  claim result == not is_exposed(self, object)

  for x in 0..=@grid.width {
    top = @objects[object].top(x) else continue
    peak = Point { x, y: min(top, @grid.height) }
    if @grid.neighbors(peak).any(near => not @is_grounded(near)) { return false }

    // Nothing overhangs, so there's no air beside the points below the peak either.
    prove every near: Point {
      if @grid.has(near) and x - 1 <= near.x <= x + 1 and near.y <= peak.y + 1 {
        @is_grounded(near)
      }
    } by {
      prove @is_grounded(Point { x: near.x, y: max(near.y, peak.y) })
    }
  }

  true
}

// Returns the position of the object that a point is part of, or none in the open air. Where
// objects overlap, the taller one stands on the shorter, so a rod is only what's above its roof.
pub fn Skyline.owner(self, point: Point) -> Size? {
  claim (result is not none) == @is_grounded(point)
  claim if result is some(index) { index < @objects.size and @objects[index].covers(point) }

  // Any other object that covers the point is taller there, or as tall and listed later.
  claim if result is some(index) {
    every other, object in @objects {
      if other != index and object.covers(point) {
        @objects[index].top(point.x) is some(own)
          and object.top(point.x) is some(top)
          and (own < top or (own == top and index < other))
      }
    }
  }

  var owner: Size? = none, lowest_top = 0
  for index, object in @objects {
    invariant if owner is some(best) { best < index and @objects[best].top(point.x) == lowest_top }
    invariant every other in 0..index {
      if @objects[other].top(point.x) is some(top) and point.y <= top {
        owner is some(best) and (lowest_top < top or (lowest_top == top and best <= other))
      }
    }

    top = object.top(point.x) else continue
    if point.y <= top and (owner is none or top < lowest_top) {
      owner = index
      lowest_top = top
    }
  }

  owner
}
