// The chip's settings, and the writes that change them.

import ../protocol { Node, Notch, max_nodes }
import ./link { command }
import ./sets { only }

// For each node, the set of its inputs that are unmuted or selected.
pub type Feeds = [u64; max_nodes]

pub type Notches = [Notch; max_nodes]

pub data Registers {
  feeds: Feeds = [0; max_nodes],
  notches: Notches = [0; max_nodes],
  powered: u64 = 0,
}

// The first node in each case is the one that's written to, and the second is one of its inputs.
pub type Write =
  | mute(Node, Node)
  | unmute(Node, Node)
  | select(Node, Node)
  | power_on(Node)
  | power_off(Node)
  | attenuate(Node, Notch)

pub fn encode(write: Write) -> u16 {
  // The verb, the node and the argument are where CHIP.md puts them.
  claim result == match write {
    :mute(node, input) => 0x8000 + 64 * node + input
    :unmute(node, input) => 0x9000 + 64 * node + input
    :select(node, input) => 0xa000 + 64 * node + input
    :power_on(node) => 0xb000 + 64 * node + 1
    :power_off(node) => 0xb000 + 64 * node
    :attenuate(node, notch) => 0xc000 + 64 * node + notch
  }

  match write {
    :mute(node, input) => command(8, node, input)
    :unmute(node, input) => command(9, node, input)
    :select(node, input) => command(10, node, input)
    :power_on(node) => command(11, node, 1)
    :power_off(node) => command(11, node, 0)
    :attenuate(node, notch) => command(12, node, Int(notch))
  }
}

pub fn feeds_after(feeds: Feeds, write: Write) -> Feeds {
  var after = copy feeds
  match write {
    :mute(node, input) => after[node] &= ~only(input)
    :unmute(node, input) => after[node] |= only(input)
    :select(node, input) => after[node] = only(input)
    :power_on(_) | :power_off(_) | :attenuate(_, _) => {}
  }

  after
}

pub fn Registers.apply(edit self, write: Write) {
  match write {
    :mute(_, _) | :unmute(_, _) | :select(_, _) => @feeds = feeds_after(@feeds, write)
    :power_on(node) => @powered |= only(node)
    :power_off(node) => @powered &= ~only(node)
    :attenuate(node, notch) => @notches[node] = notch
  }
}
