import ./scene

// The slow and obvious way: set each point in the air to the mean of its neighbors, until nothing
// changes. The extra row on top is the cloud.
fn plain_voltages(skyline: Skyline, channel: [Point]) -> List<List<F64>> {
  (width, height) = (skyline.grid.width, skyline.grid.height)
  var rows = List.filled(height + 2, List.filled(width + 1, 0.0)), air = List<Point>()
  for y in 0..=height {
    for x in 0..=width {
      point = Point { x, y }
      if skyline.is_grounded(point) {
        rows[y][x] = 1.0
      } else if not channel.has(point) {
        air.push(point)
      }
    }
  }

  loop {
    var largest_change = 0.0
    for Point { x, y } in air {
      var sum = rows[y - 1][x] + rows[y + 1][x], count = 2.0
      if x > 0 { (sum, count) = (sum + rows[y][x - 1], count + 1.0) }
      if x < width { (sum, count) = (sum + rows[y][x + 1], count + 1.0) }
      largest_change = max(largest_change, (sum / count - rows[y][x]).abs())
      rows[y][x] = sum / count
    }

    if largest_change < 1e-7 { return rows }
  }
}

fn Field.largest_error(self, exact: [List<F64>]) -> F64 {
  var largest = 0.0
  for y in 0..=@grid.height {
    for x in 0..=@grid.width {
      largest = max(largest, (@voltage(Point { x, y }) - exact[y][x]).abs())
    }
  }

  largest
}

type Side = Int where 2 <= it <= 14
type Percent = Int where 0 <= it <= 100

test "a solve matches the plain one, on any shape of grid" (
  width: Side,
  height: Side,
  rod: (Percent, Percent),
  start: (Percent, Percent),
) {
  tip = Point { x: rod.0 * width / 100, y: rod.1 * height / 100 }
  town =
    Skyline.new(Grid { width, height }, [skyline.Object { name: "", kind: :rod, outline: [tip] }])
  spark = Point { x: start.0 * width / 100, y: start.1 * height / 100 }
  if town.is_grounded(spark) { return }  // A scene file with such a start is refused.
  error = Field.new(town, spark).largest_error(plain_voltages(town, [spark]))
  expect error < 0.1 / F64(height)
}

test "the voltage beside the tip stays within a tenth of the plain one between solves" {
  town = scene.parse("backdrop 48 32\ncloud 20,30\nroof A: 5,6 15,9\nrod B: 30,12", 48)
  var field = Field.new(town.skyline, town.start), channel: List<Point> = [town.start]
  for step in 1..=2 * points_between_solves + 4 {
    tip = Point { x: 20 + step / 3, y: 30 - step }
    field.conduct(tip)
    channel.push(tip)
    exact = plain_voltages(town.skyline, channel)
    for point in town.skyline.grid.neighbors(tip) {
      expect (field.voltage(point) - exact[point.y][point.x]).abs() <= 0.1 * exact[point.y][point.x]
    }

    if step == points_between_solves { expect field.largest_error(exact) < 0.1 / 32.0 }
  }
}
