// What's plugged into each headset socket.

import ../protocol { Node, Resistance }
import ./headsets { Headset, Plug, identify }
import ./layout { Layout }
import ./link { ask }
import ./sets { only }

// What a source or an output has on it. One that's wired in for good is always ready, and a ready
// one says how many more dB it needs to be turned down.
pub type Contact = vacant | unidentified | ready(u8)

pub data Sockets {
  plugs: Map<Node, Plug> = Map(),

  // The attenuation of the last headset that each socket had. It outlasts the headset, since that
  // one's routes can still be playing if the link failed when it was pulled out.
  last_attenuations: Map<Node, u8> = Map(),
}

// A socket has something else in it.
pub data PlugChange {
  // The socket's earphone node, and its microphone node if it has one.
  contacts: u64,

  // Whether it's a headset that's played more quietly than the socket's last one.
  is_quieter: Bool,
}

pub fn Sockets.plug(self, socket: Node) -> Plug { @plugs.get(socket) else :empty }

// Measures a socket. Returns none if it has what it had before.
pub fn Sockets.measure(
  edit self,
  layout: Layout,
  headsets: [Headset],
  socket: Node,
) -> PlugChange? {
  answer = ask(:measure, socket)
  plug =
    identify(headsets, Resistance { earphone: u16(answer & 0xffff), microphone: u16(answer >> 16) })
  if plug == @plug(socket) { return none }

  var is_quieter = false
  if plug is :headset(headset) {
    is_quieter = @last_attenuations.get(socket) is some(last) and last < headset.attenuation
    @last_attenuations[socket] = headset.attenuation
  }

  @plugs[socket] = plug
  var contacts: u64 = 0
  for node, info in layout.nodes {
    if info.socket == socket { contacts |= only(node) }
  }

  PlugChange { contacts, is_quieter }
}

pub fn Sockets.contact(self, layout: Layout, node: Node) -> Contact {
  claim if layout.nodes[node].socket is none { result == :ready(0) }
  claim if layout.nodes[node].socket is some(socket) {
    match result {
      :ready(extra) => @plug(socket) is :headset(headset)
        and if node == socket {
          extra == headset.attenuation
        } else {
          extra == 0 and headset.microphone is not none
        }
      :vacant => @plug(socket) is :empty
        or (node != socket and @plug(socket) is :headset(headset) and headset.microphone is none)
      :unidentified => @plug(socket) is :unknown(_)
    }
  }

  socket = layout.nodes[node].socket else return :ready(0)
  match @plug(socket) {
    :empty => :vacant
    :unknown(_) => :unidentified
    :headset(headset) if node == socket => :ready(headset.attenuation)
    :headset(headset) => if headset.microphone is none { :vacant } else { :ready(0) }
  }
}
