// The wires that a routing uses, and where sound gets to along them.

import ../protocol { Node, max_nodes }
import ./registers { Feeds }
import ./sets { are_apart, has, is_subset, members, only }

// There's never more than one path between two nodes, since a second would double the sound.
pub type Flow {
  pub readonly feeds: Feeds = [0; max_nodes],

  // For each node, the nodes that reach it and the nodes that it reaches. Both include the node.
  pub readonly up: [u64; max_nodes],
  pub readonly down: [u64; max_nodes],
}

pub spec fn Flow.is_silent(self) -> Bool {
  every node: Node {
    @feeds[node] == 0 and @up[node] == only(node) and @down[node] == only(node)
  }
}

pub fn Flow.new() -> Flow {
  claim result.is_silent()

  var alone = [u64(0); max_nodes]
  for node in 0..max_nodes { alone[node] = only(node) }
  Flow { up: alone, down: alone }
}

// Adds a wire, or removes it if it's there. The paths through a wire are the only ones between
// their ends, so flipping their bits does either, and a search can backtrack without keeping a
// copy.
pub fn Flow.toggle(edit self, input: Node, node: Node) {
  claim @is_toggle_of(old self, input, node)

  before = @up[input]
  after = @down[node]
  @feeds[node] ^= only(input)
  flip(edit @up, after, before)
  flip(edit @down, before, after)
}

// Adds a wire from each of the inputs to a node that has none.
pub fn Flow.connect(edit self, inputs: u64, node: Node) {
  proved require @feeds[node] == 0
  claim every other: Node {
    @feeds[other] == if other == node { inputs } else { old @feeds[other] }
  }

  for input in members(inputs) {
    invariant @feeds[node] == inputs ^ _rest.rest
    invariant every other: Node { other == node or @feeds[other] == old @feeds[other] }

    @toggle(input, node)
  }
}

pub spec fn Flow.is_toggle_of(self, was: Flow, input: Node, node: Node) -> Bool {
  (every other: Node {
    @feeds[other] == if other == node { was.feeds[other] ^ only(input) } else { was.feeds[other] }
  })
    and is_flip_of(@up, was.up, was.down[node], was.up[input])
    and is_flip_of(@down, was.down, was.up[input], was.down[node])
}

spec fn is_flip_of(sets: [u64; max_nodes], was: [u64; max_nodes], nodes: u64, bits: u64) -> Bool {
  every node: Node {
    sets[node] == if has_bit(nodes, node) { was[node] ^ bits } else { was[node] }
  }
}

// Flips these bits in the set of each of the nodes.
fn flip(edit sets: [u64; max_nodes], nodes: u64, bits: u64) {
  claim is_flip_of(sets, old sets, nodes, bits)

  for node in members(nodes) {
    invariant is_subset(_rest.rest, nodes) and is_flip_of(sets, old sets, nodes & ~_rest.rest, bits)

    sets[node] ^= bits
  }
}

// `up` and `down` agree, and leave out no path. Two nodes are only joined if the later has a feed.
pub spec fn Flow.is_traced(self) -> Bool {
  (every a: Node { has_bit(@up[a], a) and is_subset(@feeds[a], @up[a]) })
    and (every a: Node {
      every b: Node { has_bit(@up[b], a) == has_bit(@down[a], b) }
    })
    and (every a: Node {
      every b: Node {
        if has_bit(@up[b], a) {
          is_subset(@up[a], @up[b]) and (a == b or (a < b and @feeds[b] != 0))
        }
      }
    })
}

// The flow has one more wire than it had, and the paths through that.
pub spec fn Flow.adds_wire(self, was: Flow, input: Node, node: Node) -> Bool {
  (every other: Node {
    @feeds[other] == if other == node { was.feeds[other] | only(input) } else { was.feeds[other] }
  })
    and every a: Node {
      every b: Node {
        has_bit(@up[b], a)
          == (has_bit(was.up[b], a) or (has_bit(was.up[input], a) and has_bit(was.up[b], node)))
      }
    }
}

pub proof fn toggle_adds_wire(was: Flow, now: Flow, input: Node, node: Node) {
  require was.is_traced() and now.is_toggle_of(was, input, node) and input < node
  require every later: Node {
    if has_bit(was.up[later], node) { are_apart(was.up[later], was.up[input]) }
  }

  claim now.adds_wire(was, input, node)
  claim now.is_traced()

  prove not has_bit(was.feeds[node], input)
  prove now.feeds[node] == was.feeds[node] | only(input)
}

pub proof fn second_toggle_undoes(first: Flow, second: Flow, third: Flow, input: Node, node: Node) {
  require first.is_traced() and input < node
  require second.is_toggle_of(first, input, node) and third.is_toggle_of(second, input, node)
  claim identical(third, first)

  prove second.up[input] == first.up[input] and second.down[node] == first.down[node]
  prove every other: Node { third.up[other] == first.up[other] }
  prove every other: Node { third.down[other] == first.down[other] }
}

pub fn Flow.joins(self, from: Node, to: Node) -> Bool { has(@down[from], to) }

// The nodes on the path between two nodes, with its ends. It's empty if they aren't joined.
pub fn Flow.path(self, from: Node, to: Node) -> u64 { @down[from] & @up[to] }

// The nodes that have a wire in use.
pub fn Flow.used(self) -> u64 {
  claim every node: Node {
    is_subset(@feeds[node], result) and (@feeds[node] == 0 or has_bit(result, node))
  }

  claim every node: Node {
    if has_bit(result, node) and @feeds[node] == 0 {
      any later: Node { has_bit(@feeds[later], node) }
    }
  }

  var used: u64 = 0
  for node in 0..max_nodes {
    invariant every done in 0..node {
      is_subset(@feeds[done], used) and (@feeds[done] == 0 or has_bit(used, done))
    }

    invariant every other: Node {
      if has_bit(used, other) and @feeds[other] == 0 {
        any later: Node { has_bit(@feeds[later], other) }
      }
    }

    prove u64(@feeds[node] != 0) << node == if @feeds[node] != 0 { only(node) } else { 0 }
    used |= @feeds[node] | (u64(@feeds[node] != 0) << node)
  }

  used
}

test "wires that are added in any order join their ends, and removing one parts them" {
  var flow = Flow.new()
  flow.toggle(2, 63)
  flow.toggle(1, 2)
  earlier = copy flow
  flow.toggle(0, 2)
  expect flow.joins(0, 63) and flow.joins(1, 63) and not flow.joins(0, 1)
  expect members(flow.path(0, 63)).list() == [0, 2, 63]
  expect members(flow.used()).list() == [0, 1, 2, 63]

  flow.toggle(0, 2)
  expect flow == earlier and flow.path(0, 63) == 0
}
