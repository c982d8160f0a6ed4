// Paints a bolt, as a PPM file.
import ./brightness { BranchLevel, full }
import ./channel { Channel }
import ./strokes
import ./view { View }

const flash_branch_limit: BranchLevel = 190

// Returns one of a pixel's three values. `peak` is the main channel's, which nothing can outshine.
fn blend(behind: u8, peak: u8, level: u8) -> u8 {
  claim result <= peak
  claim if level == full { result == peak }

  base = min(behind, peak)
  base + u8(Int(peak - base) * Int(level) / full)
}

pub fn flash(channel: Channel, view: View) -> List<u8> {
  lines = strokes.of_channel(channel, brightness.levels(channel, flash_branch_limit), view)
  var file = copy "P6\n{view.width} {view.height}\n255\n".bytes
  for level in strokes.draw(lines, view) {
    for _ in 0..3 { file.push(blend(0, 255, level)) }
  }

  file
}
