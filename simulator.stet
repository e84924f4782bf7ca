// A chip in software, for demos and tests. It panics if a driver breaks a rule of the data sheet or
// makes a click that someone could hear.
//
// It's written from CHIP.md in the plainest way, and shares no logic with the driver, so that each
// can catch the other's mistakes.

pub module

import ./protocol { Kind, Link, Node, Notch, Resistance, max_nodes, open_circuit }

// One node of the chip. Only a microphone has a socket.
pub data Part { kind: Kind, inputs: List<Node> = [], range: Notch = 0, socket: Node = 0 }

// One unmuted path to an output. It only plays if all of its nodes have power.
pub data Signal { source: Node, attenuation: Int, is_powered: Bool = true }

type Setting { feeds: List<Node>, attenuation: Int = 0, is_powered: Bool = false }

pub type Simulator {
  pub readonly parts: List<Part>,
  settings: List<Setting>,
  plugs: Map<Node, Resistance> = Map(),
  changed: List<Node> = [],
  needs_hello: Bool = true,
}

// A part's position in the list is its node's number.
pub fn Simulator.new(take parts: List<Part>) -> Simulator {
  require 1 <= parts.size <= max_nodes

  Simulator { settings: parts.map(setting_after_reset), parts }
}

fn setting_after_reset(part: Part) -> Setting {
  if part.kind is :selector and part.inputs.min() is some(lowest) {
    return Setting { feeds: [lowest] }
  }

  Setting { feeds: [] }
}

// Acts out a dip in the chip's power supply.
pub fn Simulator.reset(edit self) {
  @settings = @parts.map(setting_after_reset)
  @needs_hello = true
}

// Puts a plug in a headset socket, in place of any that's there.
pub fn Simulator.plug(edit self, socket: Node, resistance: Resistance) {
  require socket < @parts.size and @parts[socket].kind is :earphone

  @plugs[socket] = resistance
  @changed.push_unique(socket)
}

pub fn Simulator.unplug(edit self, socket: Node) { @plug(socket, nothing_plugged) }

const nothing_plugged = Resistance { earphone: open_circuit, microphone: open_circuit }

// Lists the unmuted paths that reach a node, in the order of their sources.
pub fn Simulator.signals(self, node: Node) -> List<Signal> {
  require node < @parts.size
  decreases node

  setting = @settings[node]
  arriving = if @parts[node].kind.role is :source {
    [Signal { source: node, attenuation: 0 }]
  } else {
    var signals = List<Signal>()
    for input in setting.feeds {
      if input >= node { panic("the wire from {input} to {node} runs backward") }

      // allow(deep-input): each call is for a lower node, and there are at most 64.
      signals.append(@signals(input))
    }

    signals
  }

  leaving = arriving.map(signal => Signal {
    source: signal.source,
    attenuation: signal.attenuation + setting.attenuation,
    is_powered: signal.is_powered and setting.is_powered,
  })

  leaving.sorted_by(signal => signal.source)
}

pub fn Simulator.powered_count(self) -> Size { @settings.count(setting => setting.is_powered) }

fn Simulator.is_audible(self, node: Node) -> Bool {
  if @parts[node].kind.role is :output { return not @settings[node].feeds.is_empty() }

  var reached: List<Node> = [node]
  for later in node + 1..@parts.size {
    if not @settings[later].feeds.any(input => reached.has(input)) { continue }
    if @parts[later].kind.role is :output { return true }
    reached.push(later)
  }

  false
}

// Carries out one command. Returns none if the chip refuses it.
pub fn Simulator.run(edit self, command: u16) -> u32? {
  verb = Int(command) / 4096
  node: Node = Int(command) / 64 % 64
  argument: Node = Int(command) % 64
  if verb == 0 { @needs_hello = false }
  if @needs_hello { return none }
  if node >= @parts.size { panic("there's no node {node}") }
  if verb < 8 { return u32(@answer(verb, node, argument)) }

  @write(verb, node, argument)
  0
}

fn Simulator.answer(edit self, verb: Int, node: Node, argument: Node) -> Int {
  part = @parts[node]
  setting = @settings[node]
  match verb {
    0 => 0x5c00 + @parts.size
    1 => Int(part.kind) + 256 * Int(part.range) + 65536 * part.socket
    2 => half_of(part.inputs, argument)
    3 => half_of(setting.feeds, argument)
    4 => setting.attenuation + 256 * Int(setting.is_powered)
    5 => half_of(@changed, argument)
    6 if part.kind is :earphone => {
      @changed.retain(socket => socket != node)
      resistance = @plugs.get(node) else nothing_plugged
      Int(resistance.earphone) + 65536 * Int(resistance.microphone)
    }
    else => panic("node {node} can't answer verb {verb}")
  }
}

fn half_of(nodes: [Node], half: Int) -> Int {
  Set.of(nodes).keys().filter(node => node / 32 == half).sum(node => 1 << (node % 32))
}

fn Simulator.write(edit self, verb: Int, node: Node, argument: Node) {
  if verb is 10 | 11 and @is_audible(node) { panic("node {node} clicked while it was audible") }

  part = @parts[node]
  is_wire = part.inputs.has(argument)
  is_selector = part.kind is :selector
  edit setting = @settings[node]
  match verb {
    8 if is_wire and not is_selector => setting.feeds.retain(input => input != argument)
    9 if is_wire and not is_selector => setting.feeds.push_unique(argument)
    10 if is_wire and is_selector => setting.feeds = [argument]
    11 if argument <= 1 => setting.is_powered = argument == 1
    12 if argument <= part.range => setting.attenuation = argument
    else => panic("node {node} can't take verb {verb} with {argument}")
  }
}

pub Simulator is Link {
  fn exchange(edit self, command: u16) -> Link.exchange {
    if @run(command) is some(answer) { :answer(answer) } else { :refused }
  }
}
