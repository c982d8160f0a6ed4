// Turns a channel into lines on the picture, and draws them.
import shading { Vec2, saturate, vec2 }
import ./brightness { Level, full }
import ./channel { Channel }
import ./grid { Point }
import ./view { View, pixel_center }

pub data Stroke { from: Vec2, to: Vec2, level: Level }

// Nodes are drawn up to this many steps off the grid, to hide its eight directions. At a quarter of
// a step, two branches could touch.
const max_jitter: F32 = 0.24

// The main channel's radius, as a share of the picture's longer side.
const main_radius: F32 = 0.0013

// At this radius or more, a line completely covers each pixel that its middle passes through.
const solid_radius: F32 = 1.25

fn jitter(point: Point) -> Vec2 {
  seed = 2 * (point.y * (grid.max_steps + 1) + point.x)
  (vec2(shading.random(seed), shading.random(seed + 1)) - 0.5) * (2.0 * max_jitter)
}

// A node on the backdrop's edge isn't moved past it, or the bolt would leave the picture there.
fn drawn_place(point: Point, offset: Vec2, view: View) -> Vec2 {
  require offset.x.abs() <= 1.0, offset.y.abs() <= 1.0
  claim view.shows(result)

  place = view.place(point) + offset * view.step()
  vec2(place.x.clamp(0.0, F32(view.width)), place.y.clamp(0.0, F32(view.height)))
}

// Returns a stroke for each node after the root, in the order that they were lit.
pub fn of_channel(channel: Channel, levels: [Level], view: View) -> List<Stroke> {
  require levels.size == channel.nodes.size
  claim result.size == channel.nodes.size - 1
  claim every index, stroke in result { stroke.level == levels[index + 1] }

  // Each stroke begins just where its parent's ends, or where the bolt's first one begins.
  claim every index, stroke in result {
    parent = channel.nodes[index + 1].parent
    identical(stroke.from, if parent == 0 { result[0].from } else { result[parent - 1].to })
  }

  claim every stroke in result { view.shows(stroke.from) and view.shows(stroke.to) }

  var places = channel.nodes.map(node => drawn_place(node.at, jitter(node.at), view))
  contact = channel.nodes[channel.tip()].at
  places[channel.tip()] = drawn_place(contact, Vec2.zero(), view)  // The contact is exact.
  List.filled_by(channel.tip(), before => {
    index = before + 1
    Stroke { from: places[channel.nodes[index].parent], to: places[index], level: levels[index] }
  })
}

fn Stroke.distance(self, place: Vec2) -> F32 {
  along = @to - @from
  share = saturate((place - @from).dot(along) / along.length_squared())
  (place - @from - along * share).length()
}

// Returns the distance at which a stroke's light ends. Fainter strokes are thinner too.
fn Stroke.edge(self, view: View) -> F32 {
  widest = max(main_radius * F32(view.size()), solid_radius)
  widest * (0.25 + 0.75 * F32(@level) / F32(full)) + 0.5
}

// Returns how many of the first links can be drawn, at any level, and leave the contact dark.
pub fn links_clear_of_contact(channel: Channel, view: View) -> Size {
  lines = of_channel(channel, List.filled(channel.nodes.size, Level(full)), view)
  contact = view.place(channel.nodes[channel.tip()].at)

  // The pixels that the contact touches have their centers up to half a diagonal from it.
  lines.find_where(line => line.distance(contact) < line.edge(view) + F32(0.5).sqrt())
    else panic("the last link ends at the contact")
}

// Returns a level for each pixel, row by row. Where strokes overlap, the brightest wins, so that a
// knot of side branches can't add up to more than one of them.
pub fn draw(strokes: [Stroke], view: View) -> List<u8> {
  var pixels = List.filled(view.width * view.height, u8(0))
  for stroke in strokes {
    edge = stroke.edge(view)
    low = stroke.from.min(stroke.to) - vec2(edge, edge)
    high = stroke.from.max(stroke.to) + vec2(edge, edge) + 1.0
    for y in low.y.to_int_clamped(0, view.height)..high.y.to_int_clamped(0, view.height) {
      for x in low.x.to_int_clamped(0, view.width)..high.x.to_int_clamped(0, view.width) {
        coverage = saturate(edge - stroke.distance(pixel_center(x, y)))
        edit pixel = pixels[y * view.width + x]
        pixel = max(pixel, u8((coverage * F32(stroke.level)).to_int_clamped(0, stroke.level)))
      }
    }
  }

  pixels
}

test "strokes that cross don't add up" {
  view = View.new(grid.Grid { width: 9, height: 9 }, 9)
  across = Stroke { from: vec2(0, 4.5), to: vec2(9, 4.5), level: 200 }
  down = Stroke { from: vec2(4.5, 0), to: vec2(4.5, 9), level: 200 }
  pixels = draw([across, down], view)
  expect (pixels[4 * 9 + 4], pixels[4 * 9], pixels[4], pixels[0]) == (200, 200, 200, 0)
}
