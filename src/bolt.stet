// Grows a spark from the cloud to the ground, by the dielectric breakdown model.
part proofs/bolt

import parallel
import random { Rng }
import ./channel { Channel, Node, is_open, point_count, size_is_bounded }
import ./field { Field }
import ./grid { Point }
import ./impact { first_met }
import ./scene { Scene }
import ./skyline { Skyline, is_exposed }

// A step's chance goes with its pull to this power. A low one makes a bush, and a high one a spear.
pub type Focus = F64 where 1.0 <= it <= 8.0

// The channel's last node is its contact with the skyline's object at position `struck`.
pub data Bolt { channel: Channel, struck: Size }

spec fn touches_skyline(skyline: Skyline, point: Point) -> Bool {
  any near: Point {
    skyline.grid.has(near) and near.is_next_to(point) and skyline.is_grounded(near)
  }
}

// Says whether `steps` has every open step from the first `count` nodes.
spec fn offers_all(steps: [Node], nodes: [Node], count: Int, skyline: Skyline) -> Bool {
  every parent in 0..count {
    every at: Point {
      if skyline.grid.has(at)
          and at.is_next_to(nodes[parent].at)
          and is_open(nodes, nodes[parent].at, at) {
        steps.has(Node { at, parent })
      }
    }
  }
}

// Returns the voltage across a step, for each unit of its length.
fn pull(field: Field, from: Point, to: Point) -> F64 {
  length = if from.x == to.x or from.y == to.y { 1.0 } else { 2.0.sqrt() }

  // Deep among the branches the voltage is so near 0 that the solver's error can take it below.
  max(field.voltage(to), 0.0) / length
}

// Picks one of the steps by chance, and returns its position.
fn choose(steps: [Node], channel: Channel, field: Field, focus: Focus, edit rng: Rng) -> Size {
  claim result < steps.size

  var totals = List<F64>(), total = 0.0
  for step in steps {
    total += pull(field, channel.nodes[step.parent].at, step.at).pow(focus)
    totals.push(total)
  }

  // Stet keeps what `Rng.float` gives from one release to the next, but not `Rng.weighted`.
  drawn = rng.float() * total
  totals.find_where(so_far => so_far > drawn)
    else panic("the ground always pulls on the lowest point")
}

pub fn grow(scene: Scene, focus: Focus, edit rng: Rng) -> Bolt {
  claim terminates

  spec nodes = result.channel.nodes
  claim nodes[0].at == scene.start

  // It reports the first object that its last link meets, and nothing else of it is grounded.
  spec last = nodes[nodes.size - 1]
  claim first_met(scene.skyline, nodes[last.parent].at, last.at) == result.struck
  claim every index in 0..nodes.size - 1 { not scene.skyline.is_grounded(nodes[index].at) }

  // It never strikes a hidden object.
  claim is_exposed(scene.skyline, result.struck)

  // It ends at the first chance: only the last point in the air is next to anything grounded.
  claim every index in 0..nodes.size - 2 { not touches_skyline(scene.skyline, nodes[index].at) }

  // Nothing aims it: until it touches, each draw is among all the open steps from every lit point.
  claim before choose(steps, so_far, _, _, _) {
    touches_skyline(scene.skyline, so_far.nodes[so_far.nodes.size - 1].at)
      or offers_all(steps, so_far.nodes, so_far.nodes.size, scene.skyline)
  }

  // It never boxes itself in.
  claim before choose(steps, _, _, _, _) { not steps.is_empty() }

  skyline = scene.skyline
  var channel = Channel.new(scene.start), field = Field.new(skyline, scene.start)
  var frontier = List<Node>()
  loop {
    decreases point_count - channel.nodes.size
    invariant every node in channel.nodes { not skyline.is_grounded(node.at) }
    invariant every step in frontier { not skyline.is_grounded(step.at) }
    invariant every index in 0..channel.nodes.size - 1 {
      not touches_skyline(skyline, channel.nodes[index].at)
    }

    invariant every node in channel.nodes { skyline.grid.has(node.at) }
    invariant every step in frontier { skyline.grid.has(step.at) }
    invariant offers_all(frontier, channel.nodes, channel.nodes.size - 1, skyline)

    proof size_is_bounded(channel)
    tip = channel.tip()
    around = skyline.grid.neighbors(channel.nodes[tip].at)
    if around.any(at => skyline.is_grounded(at)) {
      contacts = around.filter(at => skyline.is_grounded(at)).map(at => Node { at, parent: tip })
      contact = contacts[choose(contacts, channel, field, focus, edit rng)]

      // So the panic below can't happen.
      prove is_open(channel.nodes, channel.nodes[tip].at, contact.at)
      if not channel.extend(contact) { panic("only the tip is next to the skyline") }
      struck = first_met(skyline, channel.nodes[tip].at, contact.at) else panic("it's grounded")
      return Bolt { channel, struck }
    }

    prove not touches_skyline(skyline, channel.nodes[tip].at)

    // A step may have been blocked since it was listed, and then another is drawn.
    frontier.extend(around.map(at => Node { at, parent: tip }))
    spec before = channel.nodes
    loop {
      decreases frontier.size
      invariant channel.nodes == before
      invariant every step in frontier { skyline.grid.has(step.at) }
      invariant every step in frontier { not skyline.is_grounded(step.at) }
      invariant offers_all(frontier, channel.nodes, channel.nodes.size, skyline)

      proof has_a_way_down(frontier, channel.nodes, skyline)
      spec offered = frontier
      step = frontier.swap_remove(choose(frontier, channel, field, focus, edit rng))
      if channel.extend(step) {
        field.conduct(step.at)
        frontier.retain(other => other.at != step.at)
        proof still_offers_all(offered, frontier, before, step, skyline)
        break
      }
    }
  }
}

// Each bolt has random numbers of its own, so it's the same whichever others are grown with it.
pub fn numbered_bolt(town: Scene, focus: Focus, seed: Int, number: Int) -> Bolt {
  var rng = random.stream(seed, number)
  grow(town, focus, edit rng)
}

pub fn grow_batch(town: Scene, focus: Focus, seed: Int, first: Int, count: Size) -> List<Bolt> {
  claim result.size == count
  claim every offset in 0..count {
    identical(result[offset], numbered_bolt(town, focus, seed, first + offset))
  }

  parallel.filled_by(count, offset => numbered_bolt(town, focus, seed, first + offset))
}
