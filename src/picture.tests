import random
import shading { Vec2 }
import ./bolt

fn village() -> Scene {
  scene.parse("backdrop 24 18\ncloud 12,17\nroof Barn: 2,4 9,4\nrod Pole: 20,5", 24)
}

fn grow(seed: Int) -> Channel {
  var rng = random.new(seed)
  bolt.grow(village(), 1.5, edit rng).channel
}

fn Stage.paint_flash(self, channel: Channel) -> List<u8> { @paint(channel, frames.flash(channel)) }

// Reads a pixel back from the file, and returns the sum of its three values.
fn light_at(file: [u8], view: View, place: Vec2) -> Int {
  header = "P6\n{view.width} {view.height}\n255\n"
  expect file.starts_with(header) and file.size == header.size + 3 * view.width * view.height
  x = place.x.to_int_clamped(0, view.width - 1)
  y = place.y.to_int_clamped(0, view.height - 1)
  at = header.size + 3 * (y * view.width + x)
  file[at..at + 3].sum(value => Int(value))
}

// Returns where each of the first links ends, for the main channel and for the side branches.
fn drawn_places(channel: Channel, links: Size, view: View) -> (List<Vec2>, List<Vec2>) {
  lines = strokes.of_channel(channel, brightness.levels(channel, 0), view)
  var main = List<Vec2>(), side = List<Vec2>(), next_on_main = channel.tip()
  for index in reverse 1..channel.nodes.size {
    if index == next_on_main {
      if index <= links { main.push(lines[index - 1].to) }
      next_on_main = channel.nodes[index].parent
    } else if index <= links {
      side.push(lines[index - 1].to)
    }
  }

  (main, side)
}

test "in the flash, every side branch shows, and is dimmer than all of the main channel" {
  channel = grow(each(1..4))
  stage = Stage.new(village(), 144, each(false, true))
  (view, file) = (stage.view, stage.paint_flash(channel))
  (main, side) = drawn_places(channel, channel.tip(), view)
  expect main.all(place => light_at(file, view, place) == 765)
  expect not side.is_empty() and side.all(place => 0 < light_at(file, view, place) < 765)
}

test "in a leading frame, the main channel is faint, and nothing is brighter" {
  channel = grow(each(1..4))
  stage = Stage.new(village(), each(20, 144), false)
  frame = frames.leader(channel, each(1, 3), 3)
  (view, file) = (stage.view, stage.paint(channel, frame))
  (main, _) = drawn_places(channel, frame.links, view)
  dimmest = main.map(place => light_at(file, view, place)).min() else panic("it has begun")
  expect dimmest < 500
  for y in 0..view.height {
    for x in 0..view.width { expect light_at(file, view, pixel_center(x, y)) <= dimmest }
  }
}

test "a picture of only the bolt is black away from it" {
  is_bolt_only = each(false, true)
  stage = Stage.new(village(), 144, is_bolt_only)
  corner = light_at(stage.paint_flash(grow(1)), stage.view, Vec2.zero())
  expect (corner == 0) == is_bolt_only
}

test "any size of picture can be painted" (size: u8, focus: bolt.Focus, is_tall: Bool) {
  town = scene.parse(if is_tall { "backdrop 2 9\ncloud 0,9" } else { "backdrop 9 2\ncloud 9,2" }, 9)
  var rng = random.new(size)
  stage = Stage.new(town, size % 40 + 1, false)
  _ = light_at(stage.paint_flash(bolt.grow(town, focus, edit rng).channel), stage.view, Vec2.zero())
}

// Says whether the two ends of `other` are on opposite sides of the line through `stroke`.
fn separates(stroke: strokes.Stroke, other: strokes.Stroke) -> Bool {
  along = stroke.to - stroke.from
  along.cross(other.from - stroke.from) * along.cross(other.to - stroke.from) < 0.0
}

test "lines that are drawn off the grid still never cross" {
  channel = grow(each(1..20))
  view = View.new(village().skyline.grid, 240)
  lines = strokes.of_channel(channel, brightness.levels(channel, 0), view)
  for index, line in lines {
    expect not lines[..index].any(other => separates(line, other) and separates(other, line))
  }
}
