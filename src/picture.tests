import random
import shading { Vec2 }
import ./bolt
import ./channel { Node }
import ./grid { Point }

fn farm() -> Scene {
  scene.parse("backdrop 24 18\ncloud 12,17\nroof Barn: 2,4 9,4\nrod Pole: 20,5", 24)
}

fn grow(seed: Int, start: Point? = none) -> Channel {
  town = farm()
  var rng = random.new(seed)
  bolt.grow(Scene { ..town, start: start else town.start }, 1.5, edit rng).channel
}

// A pixel's light is the sum of its three values.
data Picture { view: View, lights: List<Int> }

// Paints a frame, and decodes its PPM file.
fn Stage.picture(self, channel: Channel, frame: Frame) -> Picture {
  file = @paint(channel, frame)
  header = "P6\n{@view.width} {@view.height}\n255\n"
  expect file.starts_with(header) and file.size == header.size + 3 * @view.width * @view.height
  lights = file[header.size..].chunks(3).map(pixel => Int(pixel[0]) + pixel[1] + pixel[2])
  Picture { view: @view, lights }
}

fn Stage.flash_picture(self, channel: Channel) -> Picture {
  @picture(channel, frames.flash(channel))
}

fn Picture.light_at(self, place: Vec2) -> Int {
  x = place.x.to_int_clamped(0, @view.width - 1)
  y = place.y.to_int_clamped(0, @view.height - 1)
  @lights[y * @view.width + x]
}

fn Picture.pixels_with(self, least_light: Int) -> Set<(Int, Int)> {
  var found = Set<(Int, Int)>()
  for at, light in @lights {
    if light >= least_light { found.add((at % @view.width, at / @view.width)) }
  }

  found
}

// Returns where each of the first links ends, for the main channel and for the side branches.
fn drawn_places(channel: Channel, links: Size, view: View) -> (List<Vec2>, List<Vec2>) {
  lines = strokes.of_channel(channel, brightness.levels(channel, 0), view)
  var main = List<Vec2>(), side = List<Vec2>(), next_on_main = channel.tip()
  for index in reverse 1..channel.nodes.size {
    if index == next_on_main {
      if index <= links { main.push(lines[index - 1].to) }
      next_on_main = channel.nodes[index].parent
    } else if index <= links {
      side.push(lines[index - 1].to)
    }
  }

  (main, side)
}

test "in the flash, every side branch shows, and is dimmer than all of the main channel" {
  channel = grow(each(1..4))
  stage = Stage.new(farm(), 144, each(false, true))
  (view, picture) = (stage.view, stage.flash_picture(channel))
  (main, side) = drawn_places(channel, channel.tip(), view)
  expect main.all(place => picture.light_at(place) == 765)
  expect not side.is_empty() and side.all(place => 0 < picture.light_at(place) < 765)
}

test "in a leading frame, the main channel is faint, and nothing is brighter" {
  channel = grow(each(1..4))
  stage = Stage.new(farm(), each(20, 144), false)
  frame = frames.leader(channel, each(1, 3), 3, stage.view)
  (view, picture) = (stage.view, stage.picture(channel, frame))
  (main, _) = drawn_places(channel, frame.links, view)
  dimmest = main.map(place => picture.light_at(place)).min() else panic("it has begun")
  expect dimmest < 500
  for y in 0..view.height {
    for x in 0..view.width { expect picture.light_at(pixel_center(x, y)) <= dimmest }
  }
}

test "a picture of only the bolt is black away from it" {
  is_bolt_only = each(false, true)
  stage = Stage.new(farm(), 144, is_bolt_only)
  corner = stage.flash_picture(grow(1)).light_at(Vec2.zero())
  expect (corner == 0) == is_bolt_only
}

test "any size of picture can be painted" (size: u8, focus: bolt.Focus, is_tall: Bool) {
  town = scene.parse(if is_tall { "backdrop 2 9\ncloud 0,9" } else { "backdrop 9 2\ncloud 9,2" }, 9)
  var rng = random.new(size)
  stage = Stage.new(town, size % 40 + 1, false)
  channel = bolt.grow(town, focus, edit rng).channel
  _ = stage.flash_picture(channel).light_at(Vec2.zero())
}

// Says whether the two ends of `other` are on opposite sides of the line through `stroke`.
fn separates(stroke: strokes.Stroke, other: strokes.Stroke) -> Bool {
  along = stroke.to - stroke.from
  along.cross(other.from - stroke.from) * along.cross(other.to - stroke.from) < 0.0
}

test "lines that are drawn off the grid still never cross" {
  town = if each(false, true) { scene.parse("backdrop 2 24\ncloud 0,24", 24) } else { farm() }
  var rng = random.new(each(1..20))
  channel = bolt.grow(town, 1.5, edit rng).channel
  view = View.new(town.skyline.grid, 240)
  lines = strokes.of_channel(channel, brightness.levels(channel, 0), view)
  for index, line in lines {
    expect not lines[..index].any(other => separates(line, other) and separates(other, line))
  }
}

// Pixels that share a side or a corner are in the same piece.
fn count_pieces(take pixels: Set<(Int, Int)>) -> Int {
  var pieces = 0
  for first in pixels.keys() {
    if not pixels.has(first) { continue }
    pieces += 1
    var waiting: List<(Int, Int)> = [first]
    while waiting.pop() is some((x, y)) {
      if not pixels.has((x, y)) { continue }
      _ = pixels.swap_remove((x, y))
      for near in 0..9 { waiting.push((x - 1 + near % 3, y - 1 + near / 3)) }
    }
  }

  pieces
}

expect count_pieces(Set.of([(0, 0), (1, 1), (3, 1), (3, 2), (0, 3)])) == 3

// Says whether one of the pixels is within a pixel and a quarter of a step of the point.
fn reaches(pixels: Set<(Int, Int)>, point: Point, view: View) -> Bool {
  slack = view.step() * 0.25 + 1.0
  pixels.any(((x, y)) => {
    offset = pixel_center(x, y) - view.place(point)
    offset.x.abs() <= slack.x and offset.y.abs() <= slack.y
  })
}

fn without_glow(frame: Frame) -> Frame {
  Frame { ..frame, exposure: frames.Exposure { ..frame.exposure, glow: 0.0 } }
}

fn Stage.expect_one_piece(self, channel: Channel, frame: Frame) {
  peak = frame.exposure.peak.sum(value => Int(value))
  main = @picture(channel, frame).pixels_with(peak)
  expect count_pieces(main) == min(frame.links, 1)
  if frame.links == 0 { return }
  expect reaches(main, channel.nodes[0].at, @view)
  expect reaches(main, channel.nodes[frame.links].at, @view)

  // The glow would cover a gap in a side branch, so it's turned off.
  lit = @picture(channel, without_glow(frame)).pixels_with(1)
  expect count_pieces(lit) == 1
  expect channel.nodes[..frame.links + 1].all(node => reaches(lit, node.at, @view))
}

test "a bolt that runs along the backdrop's edge is in one piece" {
  set_time_limit(120s)
  town = scene.parse("backdrop 160 90\ncloud 0,85", 40)
  var rng = random.stream(1, each(2..=5))
  channel = bolt.grow(town, 1.8, edit rng).channel
  Stage.new(town, 320, true).expect_one_piece(channel, frames.flash(channel))
}

type Side = Int where 2 <= it <= 6
type TestSize = Int where 1 <= it <= 128

// On grids this small, most bolts meet an edge, and a step can be many pixels or less than one.
test "every frame shows the bolt in one piece, from the cloud onward" (
  sides: (Side, Side),
  start: (u8, u8),
  size: TestSize,
  seed: u8,
  is_flash: Bool,
) {
  set_time_limit(120s)
  (width, height) = sides
  (x, y) = (start.0 % (width + 1), height - start.1 % height)
  town = scene.parse("backdrop {width} {height}\ncloud {x},{y}", max(width, height))
  var rng = random.new(seed)
  channel = bolt.grow(town, 1.0, edit rng).channel
  stage = Stage.new(town, size, true)
  frame = if is_flash {
    frames.flash(channel)
  } else {
    frames.leader(channel, seed % 3 + 1, 3, stage.view)
  }

  stage.expect_one_piece(channel, frame)
}

test "the contact is dark in the last leading frame, and white in the flash" {
  channel = grow(each(1..4))
  count: u16 = each(1, 4, 65_535)
  stage = Stage.new(farm(), 144, true)
  contact = stage.view.place(channel.nodes[channel.tip()].at)
  bare = without_glow(frames.leader(channel, count, count, stage.view))
  expect stage.picture(channel, bare).light_at(contact) == 0
  expect stage.flash_picture(channel).light_at(contact) == 765
}

// A line has a thickness, so it can cover the contact from a step or more away.
test "no line of a leading frame lights a pixel that the contact touches" (
  steps: u8,
  size: TestSize,
  count: u16,
  seed: u8,
) {
  set_time_limit(120s)
  town = scene.parse("backdrop 4 8\ncloud 1,8\nroof Barn: 2,1 4,4", steps % 21 + 4)
  var rng = random.new(seed)
  channel = bolt.grow(town, 3.0, edit rng).channel
  stage = Stage.new(town, size, true)
  frame = without_glow(frames.leader(channel, max(count, 1), max(count, 1), stage.view))
  contact = stage.view.place(channel.nodes[channel.tip()].at)
  for (x, y) in stage.picture(channel, frame).pixels_with(1) {
    offset = pixel_center(x, y) - contact
    expect offset.x.abs() > 0.5 or offset.y.abs() > 0.5
  }
}

test "the quiet scene is the same for every bolt, and pure black with only the bolt" {
  is_bolt_only = each(false, true)
  stage = Stage.new(farm(), 144, is_bolt_only)
  file = stage.paint(grow(1), frames.quiet)
  expect stage.paint(grow(1, start: Point { x: 3, y: 10 }), frames.quiet) == file
  expect stage.picture(grow(1), frames.quiet).pixels_with(1).size
    == if is_bolt_only { 0 } else { 144 * 108 }
}

test "the clouds light up where the bolt starts" {
  stage = Stage.new(farm(), 144, false)
  (view, usual, moved) = (stage.view, farm().start, Point { x: 3, y: 10 })

  // This is the flash without its lines.
  frame = Frame { ..frames.flash(grow(1)), links: 0 }
  for (lit, dark) in [(usual, moved), (moved, usual)] {
    picture = stage.picture(grow(1, start: lit), frame)
    expect picture.light_at(view.place(lit)) > 600 and picture.light_at(view.place(dark)) < 250
  }
}

test "a fade begins with the flash, and only dims, but never below the quiet scene" {
  set_time_limit(120s)
  (channel, is_first, length) = (grow(1), each(true, false), each(5, 6, 10, 12))
  stage = Stage.new(farm(), each(3, 96), each(false, true))
  quiet = stage.paint(channel, frames.quiet)
  var before = stage.paint(channel, frames.fading(channel, is_first, 0, length))
  if is_first { expect before == stage.paint(channel, frames.flash(channel)) }
  for age in 1..length {
    file = stage.paint(channel, frames.fading(channel, is_first, age, length))
    expect file != before and every at in 0..file.size { quiet[at] <= file[at] <= before[at] }
    before = file
  }
}

test "the brightest window doesn't dim in a fade" {
  set_time_limit(120s)
  town = scene.parse("backdrop 24 24\ncloud 12,24\nroof Wall: 0,22 24,22", 24)
  stage = Stage.new(town, 240, false)
  channel = Channel.new(town.start)
  quiet = stage.paint(channel, frames.quiet)
  last = stage.paint(channel, frames.fading(channel, true, 4, 5))
  expect quiet.has(130) and every at in 0..quiet.size { quiet[at] <= last[at] }
}

test "in a fading frame, the bolt is in one piece, and nothing outshines the main channel" {
  set_time_limit(120s)
  channel = grow(each(1..3))
  frame = frames.fading(channel, true, each(1, 6, 11), 12)
  size = each(20, 96)
  Stage.new(farm(), size, true).expect_one_piece(channel, frame)

  stage = Stage.new(farm(), size, false)
  (view, picture) = (stage.view, stage.picture(channel, frame))
  (main, _) = drawn_places(channel, frame.links, view)
  dimmest = main.map(place => picture.light_at(place)).min() else panic("it has a link")
  expect picture.pixels_with(dimmest + 1).is_empty()
}

// Rebuilds a bolt as if it had grown no side branches.
fn pruned(channel: Channel) -> Channel {
  var bare = Channel.new(channel.nodes[0].at)
  for index in brightness.main_channel(channel).reversed()[1..] {
    expect bare.extend(Node { at: channel.nodes[index].at, parent: bare.tip() })
  }

  bare
}

test "a further flash and its fade look just like a bolt that has no side branches" {
  (channel, age) = (grow(each(1..3)), each(0, 1, 4))
  bare = pruned(channel)
  stage = Stage.new(farm(), 96, each(false, true))
  expect bare.nodes.size < channel.nodes.size
  expect stage.paint(channel, frames.fading(channel, false, age, 5))
    == stage.paint(bare, frames.fading(bare, true, age, 5))
}
