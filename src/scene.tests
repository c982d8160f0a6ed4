const sample = """
  # Measured in centimeters.
  backdrop 400 200

  cloud 200,190
  roof Town hall: 20,40 60,71.5 100,40
  spire St Anne's: east: 300,120 wide 40 tall 70
  rod Flagpole: 60,100
  """

fn Object.corners(self) -> List<(Int, Int)> { @outline.map(point => (point.x, point.y)) }

test "measurements go to the nearest point of the grid" {
  scene = parse(sample, 40)
  expect scene.skyline.grid == Grid { width: 40, height: 20 }
  expect scene.start == Point { x: 20, y: 19 }
  expect scene.skyline.objects.map(object => "{object.kind.name} {object.name} {object.corners()}")
    == [
      "roof Town hall [(2, 4), (6, 7), (10, 4)]",
      "spire St Anne's: east [(28, 5), (30, 12), (32, 5)]",
      "rod Flagpole [(6, 10)]",
      "ground open ground [(0, 0), (40, 0)]",
    ]
}

test "a tall backdrop has the steps along its height" {
  expect parse("backdrop 3 6\ncloud 1,6", 40).skyline.grid == Grid { width: 20, height: 40 }
}

test "a file from Windows is read" {
  expect parse("\u{feff}backdrop 4 4\r\ncloud\t2,3\r\n", 4).start == Point { x: 2, y: 3 }
}

pub fn mistake_in(text: Str, steps: Span = 10) -> Mistake? {
  _ = parse(text, steps) catch mistake { return mistake }
  none
}

fn mistake_at(line: Int?, problem: Problem) -> Mistake {
  Mistake { line, message: problem.message }
}

test "a mistake in an object names its line" {
  (line, problem) = each(
    ("tower A: 1,1", Problem.unknown_word),
    ("backdrop 9 9", Problem.unknown_word),
    ("roof A: 1,1", Problem.bad_roof),
    ("roof : 1,1 2,2", Problem.bad_roof),
    ("roof 1,1 2,2", Problem.bad_roof),
    ("roof A: 2,1 1.99,1", Problem.overhang),
    ("roof A: 1, 1", Problem.bad_point),
    ("spire A: 5,5 wide 0 tall 2", Problem.bad_spire),
    ("spire A: 1,5 wide 4 tall 2", Problem.off_backdrop),
    ("rod A: 1,1 2,2", Problem.bad_rod),
    ("rod A: 10.01,1", Problem.off_backdrop),
    ("rod A: 1,-1", Problem.off_backdrop),
    ("rod Pole: 3,3", Problem.name_taken),
    ("rod open ground: 3,3", Problem.name_taken),
    ("cloud 4,9", Problem.second_cloud),
  )
  expect mistake_in("backdrop 10 10\ncloud 5,9\nrod Pole: 1,1\n{line}") == mistake_at(4, problem)
}

test "a spire that's flush with the right edge is accepted" {
  scene = parse("backdrop 12.1 9\ncloud 5,8\nspire A: 11.8,5 wide 0.6 tall 2", 121)
  expect scene.skyline.objects[0].corners() == [(115, 30), (118, 50), (121, 30)]
}

test "a scene needs a backdrop, and a cloud in the open air" {
  expect mistake_in("") == mistake_at(none, :bad_backdrop)
  expect mistake_in("cloud 1,1") == mistake_at(1, :bad_backdrop)
  expect mistake_in("backdrop 1e999 5") == mistake_at(1, :bad_backdrop)
  expect mistake_in("backdrop 100 1") == mistake_at(1, :too_narrow)
  expect mistake_in("backdrop 9 9") == mistake_at(none, :no_cloud)
  expect mistake_in("backdrop 9 9\ncloud 1 1") == mistake_at(2, :bad_cloud)
  expect mistake_in("backdrop 9 9\ncloud 4,4\nrod A: 4,5") == mistake_at(2, :grounded_cloud)
}

test "any numbers give a scene or a mistake" (
  width: F64,
  height: F64,
  x: F64,
  y: F64,
  steps: Span,
) {
  text = "backdrop {width} {height}\ncloud {x},{y}\nspire A: {y},{x} wide {x} tall {y}"
  _ = parse(text, steps) catch _ { return }
}

test "a damaged file gives a scene or a mistake" (position: u16, new_byte: u8?) {
  var bytes = copy sample.bytes
  index = Int(position) % bytes.size
  if new_byte is some(byte) { bytes[index] = byte } else { bytes.truncate(index) }
  _ = parse(bytes.utf8_lossy(), 40) catch _ { return }
}

type Centimeters = Int where 0 <= it <= 200
type Spot = (Centimeters, Centimeters)

// A step of the grid is 25 cm, so no whole number is halfway between two points.
test "every measurement goes to its nearest point" (roof: (Spot, Spot, Spot), rod: Spot) {
  corners = [roof.0, roof.1, roof.2].sorted_by(spot => spot.0)
  scene = parse(
    """
      backdrop 200 250
      roof A: {corners.map(((x, y)) => "{x},{y}").join(" ")}
      rod B: {rod.0},{rod.1}
      cloud {rod.1},250
      """,
    10,
  )
  nearest = (corners + [rod]).map(((x, y)) => ((x + 12) / 25, (y + 12) / 25))
  expect scene.skyline.objects[0].corners() + scene.skyline.objects[1].corners() == nearest
  expect scene.start == Point { x: (rod.1 + 12) / 25, y: 10 }
}

type Length = Int where 1 <= it <= 100_000
type Gap = Int where -1 <= it <= 1
type Decimals = Int where 0 <= it <= 6

// The lengths are whole numbers of a small unit, so it's known exactly whether the spire fits. Each
// gap is from one edge of the backdrop: the left, the right, the bottom and the top.
test "in any unit, a spire is refused just when it reaches off the backdrop" (
  half_width: Length,
  height: Length,
  margin: Length,
  gaps: [Gap; 4],
  decimals: Decimals,
) {
  x = gaps[0] + each(0, margin) + half_width
  y = gaps[2] + height
  across = max(x + half_width + gaps[1] + each(0, margin), 1)
  up = max(y + gaps[3], 1)
  [a, b, c, d, e, f] = [across, up, x, y, 2 * half_width, height].map(
    length => "{length}e-{decimals}"
  ) else panic("six")

  fits = x >= half_width and x + half_width <= across and height <= y <= up
  text = "backdrop {a} {b}\nspire A: {c},{d} wide {e} tall {f}"
  mistake = mistake_in(text, grid.max_steps)

  // A backdrop that's too narrow is refused before the spire is read.
  if mistake == mistake_at(1, :too_narrow) { return }

  // That there's no cloud is only noticed once the spire has been accepted.
  expect mistake == if fits { mistake_at(none, :no_cloud) } else { mistake_at(2, :off_backdrop) }
}

test "another starting place is read, or refused, just as the cloud line would be" {
  x = each("0", "60", "304.9", "400", "400.1", "-1", "nan", "")
  word = "{x},{each("0", "4", "104", "105", "200", "201", "1,2")}"
  moved = sample.replace("cloud 200,190", "cloud {word}")
  scene = parse(sample, 40)
  start = scene.parse_start(word) catch problem {
    expect mistake_in(moved, 40)?.message == problem.message
    return
  }

  expect parse(moved, 40) == Scene { ..scene, start }
}
