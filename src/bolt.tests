import crc
import ./grid
import ./skyline
import ./scene

type Side = Int where 2 <= it <= 16
type Percent = Int where 0 <= it <= 100
type Place = (Percent, Percent)

// Checks a bolt from its points alone, as someone would who looked at the picture.
test "any scene's bolt is a tree that ends at its first contact" (
  size: (Side, Side),
  places: (Place, Place, Place, Place),
  focus: Focus,
  seed: u8,
) {
  (width, height) = size
  [start, tip, left, right] = [places.0, places.1, places.2, places.3].map(((x, y)) => {
    Point { x: x * width / 100, y: y * height / 100 }
  }) else panic("there are four")

  town = Skyline.new(grid.Grid { width, height }, [
    skyline.Object { name: "rod", kind: :rod, outline: [tip] },
    skyline.Object {
      name: "roof",
      kind: :roof,
      outline: [left, right].sorted_by(point => point.x),
    },
  ])
  if town.is_grounded(start) { return }  // A scene file with such a start is refused.

  var rng = random.new(seed)
  backdrop = scene.Backdrop { width: F64(width), height: F64(height), grid: town.grid }
  bolt = grow(Scene { backdrop, skyline: town, start }, focus, edit rng)
  nodes = bolt.channel.nodes
  expect Set.of(nodes.map(node => node.at)).size == nodes.size
  expect town.objects[bolt.struck].covers(nodes[nodes.size - 1].at)
  expect nodes[nodes.size - 1].parent == nodes.size - 2
  for node in nodes[..nodes.size - 2] {
    for x in max(node.at.x - 1, 0)..=min(node.at.x + 1, width) {
      expect node.at.y - 1 > town.top(x)
    }
  }
}

// Says whether a place that's given in hundredths of a step is below one of the object's lines.
fn is_inside(object: skyline.Object, x: Int, y: Int) -> Bool {
  for index in 1..object.outline.size {
    (left, right) = (object.outline[index - 1], object.outline[index])
    (before, after) = (x - 100 * left.x, 100 * right.x - x)
    if before >= 0 and after >= 0 and y * (right.x - left.x) < left.y * after + right.y * before {
      return true
    }
  }

  false
}

type Column = Int where 0 <= it <= 6
type Height = Int where 0 <= it <= 7
type Corner = (Column, Height)

// The backdrop is so narrow that the objects mostly overlap, with slopes that cut through steps.
test "a bolt goes through nothing else on its way to the object that it's tallied for" (
  roofs: [[Corner; 3]; 3],
  rod: Corner,
  seed: u8,
) {
  var text = "backdrop 6 9\ncloud {seed % 7},9\nrod R: {rod.0},{rod.1}"
  for index, corners in roofs {
    text.add("\nroof {index}: {corners.sorted().map(((x, y)) => "{x},{y}").join(" ")}")
  }

  town = scene.parse(text, 9)
  objects = town.skyline.objects
  var rng = random.new(seed)
  for _ in 0..4 {
    bolt = grow(town, 1.0, edit rng)
    [.., from, to] = bolt.channel.nodes.map(node => node.at) else panic("it has a link")
    for gone in 0..100 {
      (x, y) = (from.x * (100 - gone) + to.x * gone, from.y * (100 - gone) + to.y * gone)
      if objects.any(object => is_inside(object, x, y)) {
        expect is_inside(objects[bolt.struck], x, y)
      }
    }
  }
}

fn strikes(text: Str, bolts: Int) -> List<Int> {
  town = scene.parse("backdrop 24 16\n{text}", 24)
  var counts = List.filled(town.skyline.objects.size, 0)
  var rng = random.new(1)
  for _ in 0..bolts { counts[grow(town, 2.5, edit rng).struck] += 1 }

  counts
}

// A separate model, solved in full at every step, split 1,000 bolts 450, 499 and 51. The bounds are
// about three standard deviations from what that predicts.
test "twin rods share the strikes, and shelter the ground" {
  set_time_limit(120s)
  [west, east, ground] = strikes("cloud 12,15\nrod W: 7,6\nrod E: 17,6", 100) else panic("three")
  expect west >= 35 and east >= 35 and ground <= 11
}

// The same model split these 177, 798 and 25.
test "a tall rod draws bolts from a short one that's straight below the cloud" {
  set_time_limit(120s)
  [short, tall, _] = strikes("cloud 12,15\nrod S: 12,3\nrod T: 18,9", 60) else panic("three")
  expect tall >= 39 and short <= 19
}

test "a step's chance goes with a power of its pull" {
  town = scene.parse("backdrop 8 8\ncloud 4,5", 8)
  (channel, field) = (Channel.new(town.start), Field.new(town.skyline, town.start))
  (side, slant) = (Point { x: 5, y: 5 }, Point { x: 5, y: 4 })
  steps = [Node { at: side, parent: 0 }, Node { at: slant, parent: 0 }]
  focus = each(1.0, 4.0)
  odds = (field.voltage(slant) / 1.41421 / field.voltage(side)).pow(focus)
  var rng = random.new(1), slants = 0
  for _ in 0..10_000 { slants += choose(steps, channel, field, focus, edit rng) }
  expect (F64(slants) / 10_000.0).is_near(odds / (1.0 + odds), 0.015)
}

test "a higher focus makes a leaner bolt" {
  town = scene.parse("backdrop 16 16\ncloud 8,15", 16)
  var rng = random.new(1)
  [bushy, middling, lean] = [1.0, 2.0, 8.0].map(focus => {
    List.filled_by(10, _ => grow(town, focus, edit rng).channel.nodes.size).sum()
  }) else panic("three")

  expect bushy > middling > lean
}

test "a seed repeats its bolt, and another gives another" {
  town = scene.parse("backdrop 16 16\ncloud 8,15", 16)
  [first, again, other] = [1, 1, 2].map(seed => {
    var rng = random.new(seed)
    grow(town, 2.0, edit rng).channel.nodes
  }) else panic("three")

  expect again == first and other != first
}

// A designer keeps a bolt by noting its number. So if one of the next two tests fails, the change
// has lost her bolts: undo it, and don't update the answers unless the owner accepts that loss.
test "a small bolt keeps its shape" {
  town = scene.parse("backdrop 16 12\ncloud 8,11\nroof Barn: 1,3 6,3\nrod Pole: 12,5", 16)
  channel = grow_batch(town, 1.8, 1, 1, 1)[0].channel
  var rows = List.filled(13, List.filled(17, u8('.')))
  for node in channel.nodes { rows[12 - node.at.y][node.at.x] = '*' }
  expect rows.map(row => row.utf8_lossy()).join("\n") == """
    .................
    ........*........
    .......**........
    ......****.......
    .....*.*.*.......
    ......*...*......
    ..........*......
    ...........*.....
    ............*....
    .................
    .................
    .................
    .................
    """
}

// The grid is wider than the solver's patch, so that the patch's edges play a part.
test "larger bolts keep every step, in order" {
  set_time_limit(120s)
  town = scene.parse("backdrop 48 32\ncloud 20,30\nroof A: 5,6 15,9\nrod B: 30,12", 48)
  (seed, number, focus, node_count, checksum) = each(
    (1, 1, 1.8, 64, 1_957_375_413),
    (1, 2, 1.8, 63, 2_878_970_527),
    (-7, 4_000_000_000, 1.0, 77, 1_042_578_313),
    (2027, 65, 8.0, 23, 3_251_114_036),
  )
  nodes = grow_batch(town, focus, seed, number, 1)[0].channel.nodes
  steps = nodes.map(node => "{node.at.x},{node.at.y} from {node.parent}").join("\n")
  expect (nodes.size, Int(crc.crc32(0, steps))) == (node_count, checksum)
}
