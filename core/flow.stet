// The wires that a routing uses, and where sound gets to along them.

import ../protocol { Node, max_nodes }
import ./registers { Feeds }
import ./sets { has, members, only }

// There's never more than one path between two nodes, since a second would double the sound.
pub type Flow {
  pub readonly feeds: Feeds = [0; max_nodes],

  // For each node, the nodes that reach it and the nodes that it reaches. Both include the node.
  pub readonly up: [u64; max_nodes],
  pub readonly down: [u64; max_nodes],
}

pub fn Flow.new() -> Flow {
  var alone = [u64(0); max_nodes]
  for node in 0..max_nodes { alone[node] = only(node) }
  Flow { up: alone, down: alone }
}

// Adds a wire, or removes it if it's there. The paths through a wire are the only ones between
// their ends, so flipping their bits does either, and a search can backtrack without keeping a
// copy.
pub fn Flow.toggle(edit self, input: Node, node: Node) {
  before = @up[input]
  after = @down[node]
  @feeds[node] ^= only(input)
  for later in members(after) { @up[later] ^= before }
  for earlier in members(before) { @down[earlier] ^= after }
}

pub fn Flow.joins(self, from: Node, to: Node) -> Bool { has(@down[from], to) }

// The nodes on the path between two nodes, with its ends. It's empty if they aren't joined.
pub fn Flow.path(self, from: Node, to: Node) -> u64 { @down[from] & @up[to] }

// The nodes that have a wire in use.
pub fn Flow.used(self) -> u64 {
  var used: u64 = 0
  for node in 0..max_nodes { used |= @feeds[node] | (u64(@feeds[node] != 0) << node) }
  used
}

test "wires that are added in any order join their ends, and removing one parts them" {
  var flow = Flow.new()
  flow.toggle(2, 63)
  flow.toggle(1, 2)
  earlier = copy flow
  flow.toggle(0, 2)
  expect flow.joins(0, 63) and flow.joins(1, 63) and not flow.joins(0, 1)
  expect members(flow.path(0, 63)).list() == [0, 2, 63]
  expect members(flow.used()).list() == [0, 1, 2, 63]

  flow.toggle(0, 2)
  expect flow == earlier and flow.path(0, 63) == 0
}
