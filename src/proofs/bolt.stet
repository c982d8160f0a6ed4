// Lemmas about the steps that a bolt is offered.
part of bolt

// Lighting a point opens no step from the earlier nodes, and closes those that lead to it.
proof fn still_offers_all(steps: [Node], kept: [Node], nodes: [Node], lit: Node, skyline: Skyline) {
  require offers_all(steps, nodes, nodes.size, skyline)
  require every step in steps { step.at == lit.at or kept.has(step) }
  claim offers_all(kept, nodes + [lit], nodes.size, skyline)
}

// The step straight down from the lowest point is always open.
proof fn has_a_way_down(steps: [Node], nodes: [Node], skyline: Skyline) {
  require nodes.size > 0, offers_all(steps, nodes, nodes.size, skyline)
  require every node in nodes { skyline.grid.has(node.at) and node.at.y > 0 }
  claim steps.size > 0

  if nodes.find_min_by(node => node.at.y) is some(lowest) {
    below = Point { x: nodes[lowest].at.x, y: nodes[lowest].at.y - 1 }
    prove not channel.is_lit(nodes, below)
    prove is_open(nodes, nodes[lowest].at, below)
    prove steps.has(Node { at: below, parent: lowest })
  }
}
