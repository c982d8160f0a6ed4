// What each of a bolt's pictures shows: the faint leading frames, the flash, and its fade.
import ./brightness { BranchLevel }
import ./channel { Channel }
import ./strokes
import ./view { View }

pub data Exposure {
  peak: [u8; 3],  // the main channel's color
  branch_limit: BranchLevel,
  glow: F32,  // 1 in the flash
}

// Before the contact no current flows, so the side branches are nearly as bright as the channel.
const leading = Exposure { peak: [138, 132, 200], branch_limit: 250, glow: 0.05 }
const flashing = Exposure { peak: [255, 255, 255], branch_limit: 205, glow: 1.0 }

// The main channel's color at the end of a fade. Nothing in a frame can outshine that, so if it
// were any darker than the lit windows, they'd dim with it and then jump back.
const ember: [u8; 3] = [132, 100, 150]

// `links` is how many links have been lit by then.
pub data Frame { links: Size, exposure: Exposure }

// The scene between bolts, which is the same with any channel.
pub const quiet = Frame { links: 0, exposure: Exposure { ..flashing, glow: 0.0 } }

pub fn flash(channel: Channel) -> Frame {
  claim result.links == channel.nodes.size - 1

  Frame { links: channel.tip(), exposure: flashing }
}

// Returns one of the main channel's three values, on its even way down from white to `last`.
fn faded(last: u8, age: Size, length: Size) -> u8 {
  require age < length, length >= 2

  u8(255 - (255 - Int(last)) * age / (length - 1))
}

// Returns one of the `length` frames of a flash and its fade, in which the flash's `age` is 0. A
// further flash runs down the channel that the first one opened, and lights no side branch.
pub fn fading(channel: Channel, is_first: Bool, age: Size, length: Size) -> Frame {
  require age < length, length >= 2
  claim result.links == channel.nodes.size - 1
  claim if not is_first { result.exposure.branch_limit == 0 }

  left = F32(length - age) / F32(length)
  exposure = Exposure {
    peak: [
      faded(ember[0], age, length),
      faded(ember[1], age, length),
      faded(ember[2], age, length),
    ],
    branch_limit: if is_first { flashing.branch_limit } else { 0 },
    glow: left * left * left,
  }

  Frame { links: channel.tip(), exposure }
}

// Returns one of `count` leading frames, which are numbered from 1. The main channel advances by
// the same length in each, and the last stops a third of that short of the contact. It stops sooner
// where its lines are thick enough to cover the contact from there.
pub fn leader(channel: Channel, number: u16, count: u16, view: View) -> Frame {
  require 1 <= number <= count, channel.nodes.size >= 2

  // The last link is the one to the contact, so it's never shown.
  claim result.links < channel.nodes.size - 1

  // The newest link is on the main channel, so no side branch is ever shown without it.
  claim brightness.leads_through(channel.nodes, channel.tip(), result.links)

  path = brightness.main_channel(channel)
  advanced = (path.size - 1) * 3 * Int(number) / (3 * Int(count) + 1)
  clear = strokes.links_clear_of_contact(channel, view)
  behind = path[path.size - 1 - advanced..]
  links = behind.first_where(node => node <= clear) else panic("the path ends at the root, 0")
  Frame { links, exposure: leading }
}
