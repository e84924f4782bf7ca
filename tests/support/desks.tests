// Desks for the tests that run the whole driver, and a model of what each should play. The model is
// worked out from the requests and the plugs alone.

import random
import soundroute { Headset, Ohms, Options, Plug, Request }
import soundroute/protocol { Kind, Node, Resistance, max_nodes, open_circuit }
import soundroute/simulator { Part, Signal, Simulator }
import soundroute/station { earbuds, line_cable, office_headset, studio_headphones }
import ../../fixtures/builders { nodes }
import ./probes { Path, Sound }
import ./recorder { Plugs }

pub const nothing: Resistance = Resistance { earphone: open_circuit, microphone: open_circuit }

pub const any_plug: List<Resistance> = [
  nothing,
  earbuds,
  office_headset,
  studio_headphones,
  line_cable,
]

// A plug that the driver should identify, and how many more dB it needs.
pub data Known { plug: Resistance, extra: Int, has_microphone: Bool }

pub data Desk {
  parts: List<Part>,
  options: Options = Options {},
  known: List<Known> = [
    Known { plug: earbuds, extra: 18, has_microphone: true },
    Known { plug: office_headset, extra: 9, has_microphone: true },
    Known { plug: studio_headphones, extra: 0, has_microphone: false },
  ],
}

pub fn pick<T: Owned + Copy>(edit rng: random.Rng, choices: [T]) -> T {
  choices[rng.below(choices.size)]
}

// Has the sample chip or a large one, and the common headsets or the program's own.
pub fn Desk.random(edit rng: random.Rng) -> Desk {
  parts = if rng.below(2) == 0 { station.chip().parts } else { large_chip(edit rng) }
  if rng.below(2) == 0 { return Desk { parts } }

  headsets: List<Headset> = [
    Headset { name: "monitor", earphone: Ohms { low: 9000, high: 11_000 }, attenuation: 3 },
    Headset {
      name: "in-ear",
      earphone: Ohms { low: 16, high: 16 },
      microphone: Ohms { low: 2000, high: 2400 },
      attenuation: 11,
    },
  ]

  known: List<Known> = [
    Known { plug: line_cable, extra: 3, has_microphone: false },
    Known { plug: earbuds, extra: 11, has_microphone: true },
  ]

  Desk { parts, options: Options { headsets }, known }
}

// Makes a chip of the largest size, with every kind of node in both of its halves.
fn large_chip(edit rng: random.Rng) -> List<Part> {
  quarter: List<Kind> = [
    :playback,
    :line_in,
    :microphone,
    :selector,
    :mixer,
    :selector,
    :mixer,
    :selector,
    :selector,
    :mixer,
    :selector,
    :mixer,
    :selector,
    :capture,
    :line_out,
    :earphone,
  ]

  var parts = List<Part>(), usable = List<Node>(), sockets: List<Node> = [15, 31, 47, 63]
  rng.shuffle(edit sockets)
  for node in 0..max_nodes {
    var part = Part { kind: quarter[node % 16], range: u8(12 * rng.below(3)) }
    match part.kind.role {
      :source => if part.kind is :microphone { part.socket = sockets[node / 16] }
      :inner => for _ in 0..3 { part.inputs.push_unique(pick(edit rng, usable)) }
      :output => part.inputs.push(node - 3)
    }

    if part.kind.role is not :output { usable.push(node) }
    parts.push(part)
  }

  parts
}

// Three outputs share three sources and two mixers. Two of the outputs are earphones, and one of
// those has a microphone.
pub fn Desk.crowded(edit rng: random.Rng) -> Desk {
  sources = List.filled(2, Part { kind: :playback }) + [Part { kind: :microphone, socket: 9 }]
  outputs = [Part { kind: :line_out, inputs: [5], range: 6 }]
    + [6, 7].map(input => Part { kind: :earphone, inputs: [input], range: 24 })
  Desk { parts: with_any_ranges(edit rng, mixing(edit rng, sources, 2, 4), 12) + outputs }
}

// Three line outputs share four sources and three mixers, with fewer wires and more amplifiers.
pub fn Desk.without_sockets(edit rng: random.Rng) -> Desk {
  parts = mixing(edit rng, List.filled(4, Part { kind: :playback }), 3, 3)
    + nodes(7, 3).map(input => Part { kind: :line_out, inputs: [input] })
  Desk { parts: with_any_ranges(edit rng, parts, 18) }
}

// Adds mixers to the sources, and then three selectors that each pick one of either, so routes
// often move and share wires. About one wire in `missing_odds` is left out.
fn mixing(edit rng: random.Rng, sources: [Part], mixers: Size, missing_odds: Size) -> List<Part> {
  var parts = copy sources
  first_selector = sources.size + mixers
  for node in sources.size..first_selector + 3 {
    inputs = nodes(0, min(node, first_selector))
      .filter(input => input == node % sources.size or rng.below(missing_odds) > 0)
    parts.push(Part { kind: if node < first_selector { :mixer } else { :selector }, inputs })
  }

  parts
}

fn with_any_ranges(edit rng: random.Rng, take parts: List<Part>, most: Int) -> List<Part> {
  for edit part in parts { part.range = u8(6 * rng.below(most / 6 + 1)) }
  parts
}

fn Desk.nodes_where(self, is_wanted: fn(Kind) -> Bool) -> List<Node> {
  nodes(0, @parts.size).filter(node => is_wanted(@parts[node].kind))
}

pub fn Desk.outputs(self) -> List<Node> { @nodes_where(kind => kind.role is :output) }
pub fn Desk.sockets(self) -> List<Node> { @nodes_where(kind => kind is :earphone) }
pub fn Desk.contacts(self) -> List<Node> { @nodes_where(kind => kind is :earphone | :microphone) }

// Picks a source and an output. Most pairs have wires between them.
pub fn Desk.random_ends(self, edit rng: random.Rng) -> (Node, Node) {
  output = pick(edit rng, @outputs())
  if rng.below(4) == 0 {
    return (pick(edit rng, @nodes_where(kind => kind.role is :source)), output)
  }

  var source = output
  while @parts[source].kind.role is not :source { source = pick(edit rng, @parts[source].inputs) }
  (source, output)
}

pub fn Desk.socket_of(self, node: Node) -> Node? {
  match @parts[node].kind {
    :earphone => node
    :microphone => @parts[node].socket
    else => none
  }
}

fn Desk.known_at(self, socket: Node, plugs: Plugs) -> Known? {
  try @known.first_where(known => plugs.get(socket) == known.plug)
}

// What the request's output gets from it while it plays. It's none if an end has no known headset.
pub fn Desk.signal_for(self, request: Request, plugs: Plugs) -> Signal? {
  if @socket_of(request.source) is some(socket) {
    if not (try @known_at(socket, plugs)).has_microphone { return none }
  }

  is_earphone = @parts[request.output].kind is :earphone
  extra = if is_earphone { (try @known_at(request.output, plugs)).extra } else { 0 }
  Signal { source: request.source, attenuation: Int(request.attenuation) + extra }
}

fn Desk.is_vacant(self, node: Node, plugs: Plugs) -> Bool {
  socket = @socket_of(node) else panic("a fallback is for a socket's contact")
  if (plugs.get(socket) else nothing) == nothing { return true }
  node != socket and @known_at(socket, plugs)?.has_microphone == false
}

// Whether the request is a fallback that mustn't play, since something is plugged in in its place.
pub fn Desk.is_replaced(self, request: Request, plugs: Plugs) -> Bool {
  request.fallback_for is some(node) and not @is_vacant(node, plugs)
}

pub fn Desk.expected_sound(self, requests: [Request], plugs: Plugs) -> Sound {
  in_order = requests.sorted_by(request => request.source)
  @outputs().map(output => in_order.filter_map(request => {
    if request.output != output or @is_replaced(request, plugs) { return none }
    @signal_for(request, plugs)
  }))
}

// Follows which earphones are playing too loud, since the driver has found a quieter headset there.
pub data Swaps { last_known: Map<Node, u8> = Map(), too_loud: List<Node> = [] }

pub fn Swaps.note(edit self, socket: Node, found: Plug?) {
  some(:headset(headset)) = found else return
  if @last_known.get(socket) is some(was) and was < headset.attenuation {
    @too_loud.push_unique(socket)
  }

  @last_known[socket] = headset.attenuation
}

pub fn Swaps.listen(edit self, chip: Simulator) {
  @too_loud.retain(socket => not chip.signals(socket).is_empty())
}

// The routes that go on, once each fallback in turn has lost its least shared wire. Of wires that
// tie, it loses the last.
pub fn left_without(fallbacks: [Path], going_on: [Path]) -> List<Path> {
  var left = copy going_on
  for fallback in fallbacks {
    var most = List<Path>()
    for at in 1..fallback.size {
      spared = left.filter(path => not (path.has(fallback[at - 1]) and path.has(fallback[at])))
      if spared.size >= most.size { most = spared }
    }

    left = most
  }

  left
}
