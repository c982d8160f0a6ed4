// Paints one frame of a bolt, as a PPM file.
import shading { exp, rgb, sqrt }
import ./brightness { full }
import ./channel { Channel }
import ./frames { Frame }
import ./haze { Halo }
import ./scene { Scene }
import ./scenery { Scenery }
import ./strokes
import ./view { Pixels, View, pixel_center }

const glow_color = rgb(0.42, 0.42, 1.0)

const halos = [
  Halo { spread: 0.0016, strength: 0.8 },
  Halo { spread: 0.007, strength: 0.25 },
  Halo { spread: 0.03, strength: 0.07 },
]

// Returns one of a pixel's three values. `peak` is the main channel's, which nothing can outshine.
fn blend(behind: u8, peak: u8, level: u8) -> u8 {
  claim result <= peak
  claim (result == peak) == (level == full or behind >= peak)
  claim if level == 0 { result == min(behind, peak) }

  base = min(behind, peak)
  base + u8(Int(peak - base) * Int(level) / full)
}

// Turns light into one of a pixel's values, as film would. The grain, from 0 to 1, hides banding.
fn develop(light: F32, grain: F32) -> u8 {
  u8((255.0 * sqrt(1.0 - exp(-light)) + grain).to_int_clamped(0, 255))
}

// What all of a run's pictures share. With `is_bolt_only`, the skyline still hides the glow behind
// it, but nothing is lit except the bolt.
pub type Stage { pub readonly view: View, scenery: Scenery, is_bolt_only: Bool }

pub fn Stage.new(scene: Scene, size: Pixels, is_bolt_only: Bool) -> Stage {
  view = View.new(scene.skyline.grid, size)
  Stage { view, scenery: Scenery.new(scene, view), is_bolt_only }
}

pub fn Stage.paint(self, channel: Channel, frame: Frame) -> List<u8> {
  // It draws the frame's links and no others, with those of the main channel brightest.
  claim strokes.draw.calls.size == 1
  claim before strokes.draw(drawn, _) {
    drawn.size == frame.links and every index, stroke in drawn {
      (stroke.level == full) == brightness.leads_through(channel.nodes, channel.tip(), index + 1)
    }
  }

  claim before strokes.draw(drawn, _) {
    every stroke in drawn {
      stroke.level == full or stroke.level <= frame.exposure.branch_limit
    }
  }

  claim before haze.glow(glowing, _, _) { strokes.draw(glowing, _) called }

  (view, exposure) = (@view, frame.exposure)
  all_lines = strokes.of_channel(channel, brightness.levels(channel, exposure.branch_limit), view)
  lines = all_lines[..frame.links]
  levels = strokes.draw(lines, view)
  glow = haze.glow(lines, halos, view)
  origin = view.place(channel.nodes[0].at)

  var file = copy "P6\n{view.width} {view.height}\n255\n".bytes
  header_size = file.size
  file.grow_by(3 * levels.size, 0)
  file[header_size..].parallel_chunks(3 * view.width, (first, edit row) => {
    y = first / (3 * view.width)
    for x in 0..view.width {
      at = y * view.width + x
      var light =
        glow_color * (exposure.glow * glow.at(pixel_center(x, y)) * @scenery.openness(x, y))
      if not @is_bolt_only { light += @scenery.light(x, y, exposure.glow, origin) }
      grain = shading.random(at)
      for color, amount in [light.r, light.g, light.b] {
        row[3 * x + color] = blend(develop(amount, grain), exposure.peak[color], levels[at])
      }
    }
  })

  file
}
