// Discovers the chip's nodes and wires.

import ../protocol { Kind, Node, Notch, max_nodes }
import ./link { ChipError, ask, ask_for_set }
import ./sets { below, has, is_subset, members, only }

// What the chip says of one node. Only a microphone or an earphone has a socket.
pub data NodeInfo { kind: Kind, inputs: List<Node>, range: Notch, socket: Node? }

// The chip's nodes, with their wires and kinds as sets for the search to use.
pub type Layout {
  pub readonly nodes: List<NodeInfo> = [],
  pub readonly inputs: [u64; max_nodes] = [0; max_nodes],
  pub readonly ranges: [Notch; max_nodes] = [0; max_nodes],
  pub readonly all: u64 = 0,
  pub readonly sources: u64 = 0,
  pub readonly outputs: u64 = 0,
  pub readonly selectors: u64 = 0,
  pub readonly sockets: u64 = 0,
}
  // Whatever the chip answers, a node has one kind, and each wire runs forward into a node that
  // isn't a source.
  claim is_subset(@sources | @outputs | @selectors, @all)
  claim @sources & @outputs == 0 and (@sources | @outputs) & @selectors == 0
  claim every node: Node { is_subset(@inputs[node], below(node)) }
  claim every node: Node { has_bit(@all & ~@sources, node) or @inputs[node] == 0 }

// Each of these feeds is one of the chip's wires.
pub spec fn Layout.has_wires(self, feeds: [u64; max_nodes]) -> Bool {
  every node: Node { is_subset(feeds[node], @inputs[node]) }
}

pub fn Layout.mixers(self) -> u64 { @all & ~(@sources | @outputs | @selectors) }

pub fn are_ends(layout: Layout, source: Node, output: Node) -> Bool {
  has(layout.sources, source) and has(layout.outputs, output)
}

// Greets the chip, which ends the refusals that follow a reset, and returns its number of nodes.
pub fn greet() -> Size {
  count = Int(ask(:hello)) - 0x5c00
  if not 1 <= count <= max_nodes { fail ChipError.wrong_chip }
  count
}

// Fails if the chip's answers break the data sheet, since routes through a graph that was misread
// could join anything.
pub fn discover() -> Layout {
  var layout = Layout {}
  for node in 0..greet() {
    invariant node == max_nodes or is_subset(layout.all, below(node))

    layout.add(node, describe(node))
  }

  var taken: u64 = 0
  for node, info in layout.nodes {
    if info.kind is :microphone and info.socket is some(socket) {
      if not has(layout.sockets & ~taken, socket) { fail ChipError.bad_node(node) }
      taken |= only(socket)
    }
  }

  layout
}

fn describe(node: Node) -> NodeInfo {
  [code, range, partner, _] = ask(:describe, node).le_bytes()
  kind = Kind.all.get(code) else fail ChipError.bad_node(node)
  if range > 63 or partner >= max_nodes { fail ChipError.bad_node(node) }

  inputs = if kind.role is :source { 0 } else { ask_for_set(:wires, node, below(node)) }
  socket: Node? = match kind {
    :earphone => node
    :microphone => Int(partner)
    else => none
  }

  NodeInfo { kind, inputs: members(inputs).list(), range, socket }
}

fn Layout.add(edit self, node: Node, take info: NodeInfo) {
  proved require is_subset(@all, below(node))
  claim is_subset(@all, old @all | only(node))

  has_right_count = match info.kind.role {
    :source => info.inputs.is_empty()
    :inner => info.inputs.size >= 1
    :output => info.inputs.size == 1
  }

  if not has_right_count or info.inputs.any(input => not has(@all & ~@outputs, input)) {
    fail ChipError.bad_node(node)
  }

  var inputs: u64 = 0
  for at, input in info.inputs {
    invariant is_subset(inputs, @all) and (at > 0 or inputs == 0)

    inputs |= only(input)
  }

  @inputs[node] = inputs
  @ranges[node] = info.range
  @all |= only(node)
  if info.kind.role is :source { @sources |= only(node) }
  if info.kind.role is :output { @outputs |= only(node) }
  if info.kind is :selector { @selectors |= only(node) }
  if info.kind is :earphone { @sockets |= only(node) }
  @nodes.push(info)
}
