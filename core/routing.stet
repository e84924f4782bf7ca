// A complete answer to a set of routes: the wires to use, and each amplifier's setting.

import ../protocol { Node, Notch, max_nodes }
import ./demand { Route }
import ./flow { Flow }
import ./layout { Layout }
import ./pairs { Pair }
import ./registers { Feeds, Registers }
import ./safety { upstream }
import ./sequence { is_goal }
import ./sets { has, is_subset, lowest, members, only }
import ./wiring { carries, carries_no_more, is_complete, is_fed, is_settable }

pub type Obstacle = no_path | too_loud | conflict | gave_up

// A route with a priority that was left out. Only a conflict has a rival.
pub data Held { route: Route, obstacle: Obstacle, rival: Route? = none }

// The default is silence.
pub data Routing {
  flow: Flow = Flow.new(),
  notches: [Notch; max_nodes] = [0; max_nodes],
  held: List<Held> = [],
}

// What a search starts from: what the chip plays, and the last routing that the driver aimed for.
// They differ after a link failure or a reset.
pub data Current { heard: Routing = Routing {}, last: Routing = Routing {} }

// A route goes by where it's heard, and by the last routing only if it's silent.
pub fn Current.routing_of(self, route: Route) -> read Routing {
  if @last.joins(route) and not @heard.joins(route) { @last } else { @heard }
}

// The routes that a chip with these settings plays, apart from those that have one of these ends.
pub fn Routing.heard_on(layout: Layout, registers: Registers, ends: u64) -> Routing {
  proved require layout.has_wires(registers.feeds)
  claim is_complete(layout, result.flow.feeds)

  // The driver never leaves two paths between two nodes, but the chip's answers could have them.
  live = wires_without(registers.feeds, ends | ~registers.powered)
  var wires: Feeds = [0; max_nodes], reaching = [u64(0); max_nodes]
  for node in 0..max_nodes {
    reaching[node] = only(node)
    for input in members(live[node]) {
      invariant is_settable(layout, wires) and is_subset(_rest.rest, layout.inputs[node])

      if reaching[input] & reaching[node] != 0 { continue }
      wires[node] = only(input) | if has(layout.selectors, node) { 0 } else { wires[node] }
      reaching[node] |= reaching[input]
    }
  }

  flow = flow_along(layout, wires)
  proof wiring.fewer_wires_carry_no_more(layout, wires, flow.feeds)
  Routing { flow, notches: registers.notches }
}

pub fn Routing.joins(self, route: Route) -> Bool { @flow.joins(route.source, route.output) }
pub fn Routing.path(self, route: Route) -> u64 { @flow.path(route.source, route.output) }

// How far the route's ends are turned down, if they're joined.
pub fn Routing.attenuation(self, route: Route) -> Int {
  var attenuation = 0
  for node in members(@path(route)) { attenuation += @notches[node] }
  attenuation
}

// Whether the route's ends are joined, at its volume.
pub fn Routing.plays(self, route: Route) -> Bool {
  @joins(route) and @attenuation(route) == route.attenuation
}

pub fn Routing.registers(self) -> Registers {
  Registers { feeds: @flow.feeds, notches: @notches, powered: @flow.used() }
}

pub proof fn complete_routing_is_a_goal(layout: Layout, routing: Routing) {
  require is_complete(layout, routing.flow.feeds)
  claim is_goal(layout, routing.registers())
}

// Ends every route that starts or ends at one of these nodes.
pub fn Routing.drop_ends(edit self, layout: Layout, ends: u64) {
  proved require is_complete(layout, @flow.feeds)

  claim is_complete(layout, @flow.feeds)
  claim carries_no_more(layout, @flow.feeds, old @flow.feeds)

  @keep_only(layout, wires_without(@flow.feeds, ends))
}

fn wires_without(feeds: Feeds, nodes: u64) -> Feeds {
  claim every node: Node { is_subset(result[node], feeds[node]) }

  var wires: Feeds = [0; max_nodes]
  for node in members(~nodes) { wires[node] = feeds[node] & ~nodes }
  wires
}

// Ends the route between each of these pairs, if it's there, by taking out one of its wires. One
// that shares them all takes as few of the other routes with it as it can. If some of its wires
// aren't `live` on the chip, it loses one of those, since the routes on them aren't playing anyway.
pub fn Routing.drop_routes(edit self, layout: Layout, ending: [Pair], live: Feeds) {
  proved require is_complete(layout, @flow.feeds)

  claim is_complete(layout, @flow.feeds)
  claim carries_no_more(layout, @flow.feeds, old @flow.feeds)
  claim every pair in ending { not carries(layout, @flow.feeds, pair.source, pair.output) }

  for pair in ending {
    cut = @wires_of(pair).min_by(((input, node)) => {
      others = @others_on(layout, input, node, ending)
      (others > 0 and has(live[node], input), others, -node)
    })

    if cut is some((input, node)) {
      var wires = copy @flow.feeds
      wires[node] &= ~only(input)
      @keep_only(layout, wires)
    }

    if has(upstream(@flow.feeds, only(pair.output)), pair.source) {
      panic("a route has only one path")
    }
  }
}

// Whether `drop_routes` would end just these routes.
pub fn Routing.can_drop_alone(self, layout: Layout, ending: [Pair]) -> Bool {
  ending.all(
    pair => not @flow.joins(pair.source, pair.output)
      or @wires_of(pair).any(((input, node)) => @others_on(layout, input, node, ending) == 0)
  )
}

// Each wire is an input and the node that it feeds.
fn Routing.wires_of(self, pair: Pair) -> List<(Node, Node)> {
  path = @flow.path(pair.source, pair.output)
  members(path & ~only(pair.source)).map(node => (lowest(@flow.feeds[node] & path), node))
}

// How many routes use a wire, apart from those that are ending.
fn Routing.others_on(self, layout: Layout, input: Node, node: Node, ending: [Pair]) -> Int {
  sources = @flow.up[input] & layout.sources
  outputs = @flow.down[node] & layout.outputs
  sources.count_ones() * outputs.count_ones()
    - ending.count(pair => has(sources, pair.source) and has(outputs, pair.output))
}

// Ends every route that needs any other wire. What's left is still valid, so unlike a search this
// can't fail.
fn Routing.keep_only(edit self, layout: Layout, wires: Feeds) {
  proved require is_complete(layout, @flow.feeds)
  proved require every node: Node { is_subset(wires[node], @flow.feeds[node]) }

  claim is_complete(layout, @flow.feeds)
  claim carries_no_more(layout, @flow.feeds, old @flow.feeds)

  kept = flow_along(layout, wires)
  proof wiring.fewer_wires_carry_no_more(layout, @flow.feeds, kept.feeds)
  @flow = kept
}

// Those of the wires that are on a path from a source to an output.
fn flow_along(layout: Layout, wires: Feeds) -> Flow {
  claim every node: Node { is_subset(result.feeds[node], wires[node]) }
  claim is_fed(layout, result.feeds, 0)

  needed = upstream(wires, layout.outputs)
  var kept = Flow.new(), sounding = layout.sources
  for node in 0..max_nodes {
    // Wires are only kept from nodes that have sound.
    invariant every other: Node {
      is_subset(kept.feeds[other], wires[other] & sounding)
        and (other < node or kept.feeds[other] == 0)
    }

    invariant every other: Node {
      if has_bit(sounding, other) { has_bit(layout.sources, other) or kept.feeds[other] != 0 }
    }

    inputs = wires[node] & sounding
    if inputs == 0 or not has(needed, node) { continue }
    kept.connect(inputs, node)
    sounding |= only(node)
  }

  kept
}
