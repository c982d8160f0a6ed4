// The lit points of a spark, which always form a tree with its root in the cloud.
import ./grid { Point }

// `parent` is the position of the node that this one grew from. The root has its own, 0.
pub data Node { at: Point, parent: Size }

// The nodes are in the order that they were lit.
pub type Channel { pub readonly nodes: List<Node>, lit: Set<Point> }
  claim @nodes.size >= 1 and @nodes[0].parent == 0
  // Each node hangs from one earlier node, a step away. So every node leads back to the root.
  claim every index in 1..@nodes.size {
    @nodes[index].parent < index and @nodes[index].at.is_next_to(@nodes[@nodes[index].parent].at)
  }
  // Branches never meet or cross, so there's no second way back.
  claim every index in 0..@nodes.size {
    every earlier in 0..index { @nodes[earlier].at != @nodes[index].at }
  }
  claim every index in 1..@nodes.size {
    every earlier in 1..index { not links_cross(@nodes, earlier, index) }
  }
  claim every node in @nodes { @lit.has(node.at) }
  claim every point in @lit { is_lit(@nodes, point) }

pub spec fn is_lit(nodes: [Node], point: Point) -> Bool {
  any node in nodes { node.at == point }
}

// Says whether a step leads to a dark point, and doesn't squeeze between two lit ones.
pub spec fn is_open(nodes: [Node], from: Point, to: Point) -> Bool {
  not is_lit(nodes, to)
    and not (is_lit(nodes, Point { x: from.x, y: to.y })
      and is_lit(nodes, Point { x: to.x, y: from.y }))
}

// Links that are one step long can only cross at their midpoints.
spec fn links_cross(nodes: [Node], first: Int, second: Int) -> Bool {
  (a, b) = (nodes[first].at, nodes[nodes[first].parent].at)
  (c, d) = (nodes[second].at, nodes[nodes[second].parent].at)
  a.x + b.x == c.x + d.x and a.y + b.y == c.y + d.y
}

pub const point_count = (grid.max_steps + 1) * (grid.max_steps + 1)

// No point is lit twice, so a channel can't grow for ever.
pub proof fn size_is_bounded(channel: Channel) {
  claim channel.nodes.size <= point_count

  pigeonhole_in_range(
    channel.nodes,
    node => node.at.y * (grid.max_steps + 1) + node.at.x,
    0,
    point_count,
  )
}

pub fn Channel.new(start: Point) -> Channel {
  claim result.nodes == [Node { at: start, parent: 0 }]

  var lit = Set<Point>()
  lit.add(start)
  Channel { nodes: [Node { at: start, parent: 0 }], lit }
}

// Returns the position of the node that was lit last.
pub fn Channel.tip(self) -> Size { @nodes.size - 1 }

// Lights a node, unless its point is lit already or it would squeeze between two that are.
pub fn Channel.extend(edit self, node: Node) -> Bool {
  require node.parent < @nodes.size and node.at.is_next_to(@nodes[node.parent].at)
  claim result == is_open(old @nodes, (old @nodes)[node.parent].at, node.at)
  claim @nodes == if result { old @nodes + [node] } else { old @nodes }

  from = @nodes[node.parent].at
  if @lit.has(node.at) { return false }
  if @lit.has(Point { x: from.x, y: node.at.y }) and @lit.has(Point { x: node.at.x, y: from.y }) {
    return false
  }

  @nodes.push(node)
  @lit.add(node.at)
  true
}

test "a branch can't rejoin the channel or cross it" {
  var channel = Channel.new(Point { x: 1, y: 2 })
  expect channel.extend(Node { at: Point { x: 2, y: 1 }, parent: 0 })
  expect channel.extend(Node { at: Point { x: 2, y: 2 }, parent: 0 })
  expect not channel.extend(Node { at: Point { x: 2, y: 1 }, parent: 2 })
  expect not channel.extend(Node { at: Point { x: 1, y: 1 }, parent: 2 })
  expect channel.extend(Node { at: Point { x: 1, y: 1 }, parent: 1 })
}
