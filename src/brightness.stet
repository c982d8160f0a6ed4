// Decides how brightly each link of a finished bolt is drawn.
import ./channel { Channel, Node }

// A level is a share of the brightest light in the frame.
pub const full = 255

pub type Level = Int where 0 <= it <= full
pub type BranchLevel = Int where 0 <= it < full

// A side branch that goes on for this many more steps gets half of the side branches' limit.
const half_bright_reach = 14

// Says whether the way back to the cloud from the node `end` goes through the node `index`.
pub spec fn leads_through(nodes: [Node], end: Int, index: Int) -> Bool {
  decreases max(end, 0)

  if end <= index or not (0 < end < nodes.size) or nodes[end].parent >= end { return end == index }
  leads_through(nodes, nodes[end].parent, index)
}

// Returns the positions of the nodes from the contact back to the cloud.
pub fn main_channel(channel: Channel) -> List<Size> {
  claim every index in 0..channel.nodes.size {
    result.has(index) == leads_through(channel.nodes, channel.tip(), index)
  }

  claim result[0] == channel.tip() and every step in 1..result.size { result[step] < channel.tip() }

  var at = channel.tip(), path: List<Size> = [at]
  while at > 0 {
    invariant at < channel.nodes.size and path.has(at) and every index in path { index >= at }
    invariant every index in 0..channel.nodes.size {
      leads_through(channel.nodes, channel.tip(), index)
        == (path.has(index) or leads_through(channel.nodes, at, index))
    }

    at = channel.nodes[at].parent
    path.push(at)
  }

  path
}

// Returns the number of nodes on the longest way outward from each node, counting itself.
fn reaches(channel: Channel) -> List<Size> {
  var reach: List<Size> = List.filled(channel.nodes.size, 1)
  for index in reverse 1..channel.nodes.size {
    parent = channel.nodes[index].parent
    reach[parent] = max(reach[parent], reach[index] + 1)
  }

  reach
}

// Returns a level for the link that leads to each node. Side branches fade toward their tips.
pub fn levels(channel: Channel, branch_limit: BranchLevel) -> List<Level> {
  claim result.size == channel.nodes.size
  claim every index in 0..result.size {
    if leads_through(channel.nodes, channel.tip(), index) {
      result[index] == full
    } else {
      result[index] <= branch_limit
    }
  }

  main = Set.of(main_channel(channel))
  reach = reaches(channel)
  List.filled_by(reach.size, index => {
    if main.has(index) { full } else { branch_level(reach[index], branch_limit) }
  })
}

fn branch_level(reach: Size, limit: BranchLevel) -> Level {
  claim result <= limit

  limit - limit * half_bright_reach / (reach + half_bright_reach)
}
