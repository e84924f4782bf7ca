// Discovers the chip's nodes and wires.

import ../protocol { Kind, Node, Notch, max_nodes }
import ./link { ChipError, ask, ask_for_set }
import ./sets { below, has, members, only }

// What the chip says of one node. Only a microphone or an earphone has a socket.
pub data NodeInfo { kind: Kind, inputs: List<Node>, range: Notch, socket: Node? }

// The chip's nodes, with their wires and kinds as sets for the search to use.
pub data Layout {
  nodes: List<NodeInfo> = [],
  inputs: [u64; max_nodes] = [0; max_nodes],
  ranges: [Notch; max_nodes] = [0; max_nodes],
  all: u64 = 0,
  sources: u64 = 0,
  outputs: u64 = 0,
  selectors: u64 = 0,
  sockets: u64 = 0,
}

// Greets the chip, which ends the refusals that follow a reset, and returns its number of nodes.
pub fn greet() -> Size {
  count = Int(ask(:hello)) - 0x5c00
  if not 1 <= count <= max_nodes { fail ChipError.wrong_chip }
  count
}

// Fails if the chip's answers break the data sheet, since routes through a graph that was misread
// could join anything.
pub fn discover() -> Layout {
  var layout = Layout {}
  for node in 0..greet() { layout.add(node, describe(node)) }

  var taken: u64 = 0
  for node, info in layout.nodes {
    if info.kind is :microphone and info.socket is some(socket) {
      if not has(layout.sockets & ~taken, socket) { fail ChipError.bad_node(node) }
      taken |= only(socket)
    }
  }

  layout
}

fn describe(node: Node) -> NodeInfo {
  [code, range, partner, _] = ask(:describe, node).le_bytes()
  kind = Kind.all.get(code) else fail ChipError.bad_node(node)
  if range > 63 or partner >= max_nodes { fail ChipError.bad_node(node) }

  inputs = if kind.role is :source { 0 } else { ask_for_set(:wires, node, below(node)) }
  socket: Node? = match kind {
    :earphone => node
    :microphone => Int(partner)
    else => none
  }

  NodeInfo { kind, inputs: members(inputs).list(), range, socket }
}

fn Layout.add(edit self, node: Node, take info: NodeInfo) {
  has_right_count = match info.kind.role {
    :source => true
    :inner => info.inputs.size >= 1
    :output => info.inputs.size == 1
  }

  if not has_right_count or info.inputs.any(input => not has(@all & ~@outputs, input)) {
    fail ChipError.bad_node(node)
  }

  for input in info.inputs { @inputs[node] |= only(input) }
  @ranges[node] = info.range
  @all |= only(node)
  if info.kind.role is :source { @sources |= only(node) }
  if info.kind.role is :output { @outputs |= only(node) }
  if info.kind is :selector { @selectors |= only(node) }
  if info.kind is :earphone { @sockets |= only(node) }
  @nodes.push(info)
}
