// A complete answer to a set of routes: the wires to use, and each amplifier's setting.

import ../protocol { Node, Notch, max_nodes }
import ./demand { Route }
import ./flow { Flow }
import ./layout { Layout }
import ./registers { Feeds, Registers }
import ./safety { upstream }
import ./sequence { is_goal }
import ./sets { has, is_subset, lowest, members, only }
import ./wiring { carries_no_more, is_complete }

// The default is silence.
pub data Routing { flow: Flow = Flow.new(), notches: [Notch; max_nodes] = [0; max_nodes] }

pub fn Routing.joins(self, route: Route) -> Bool { @flow.joins(route.source, route.output) }
pub fn Routing.path(self, route: Route) -> u64 { @flow.path(route.source, route.output) }

// Whether the route's ends are joined, at its volume.
pub fn Routing.plays(self, route: Route) -> Bool {
  var attenuation = 0
  for node in members(@path(route)) { attenuation += @notches[node] }
  @joins(route) and attenuation == route.attenuation
}

pub fn Routing.registers(self) -> Registers {
  Registers { feeds: @flow.feeds, notches: @notches, powered: @flow.used() }
}

pub proof fn complete_routing_is_a_goal(layout: Layout, routing: Routing) {
  require is_complete(layout, routing.flow.feeds)
  claim is_goal(layout, routing.registers())
}

// Ends every route that starts or ends at one of these nodes.
pub fn Routing.drop_ends(edit self, layout: Layout, ends: u64) {
  proved require is_complete(layout, @flow.feeds)

  claim is_complete(layout, @flow.feeds)
  claim carries_no_more(layout, @flow.feeds, old @flow.feeds)

  var wires: Feeds = [0; max_nodes]
  for node in members(~ends) { wires[node] = @flow.feeds[node] & ~ends }
  @keep_only(layout, wires)
}

// Ends one route, if it's there, by taking out one of its wires. If it shares them all, it takes as
// few other routes with it as it can, through a wire that isn't `live` on the chip.
pub fn Routing.drop_route(edit self, layout: Layout, source: Node, output: Node, live: Feeds) {
  proved require is_complete(layout, @flow.feeds)

  claim is_complete(layout, @flow.feeds)
  claim carries_no_more(layout, @flow.feeds, old @flow.feeds)

  path = @flow.path(source, output)
  cut = members(path & ~only(source)).list().min_by(node => {
    input = lowest(@flow.feeds[node] & path)
    routes = (@flow.up[input] & layout.sources).count_ones()
      * (@flow.down[node] & layout.outputs).count_ones()
    (routes > 1 and has(live[node], input), routes, -node)
  }) else return

  var wires = copy @flow.feeds
  wires[cut] &= ~path
  @keep_only(layout, wires)
}

// Ends every route that needs any other wire. What's left is still valid, so unlike a search this
// can't fail.
fn Routing.keep_only(edit self, layout: Layout, wires: Feeds) {
  proved require is_complete(layout, @flow.feeds)

  claim is_complete(layout, @flow.feeds)
  claim carries_no_more(layout, @flow.feeds, old @flow.feeds)

  needed = upstream(wires, layout.outputs)
  var kept = Flow.new(), sounding = layout.sources
  for node in 0..max_nodes {
    invariant every other: Node {
      is_subset(kept.feeds[other], @flow.feeds[other] & sounding)
        and (other < node or kept.feeds[other] == 0)
    }

    invariant every other: Node {
      if has_bit(sounding, other) { has_bit(layout.sources, other) or kept.feeds[other] != 0 }
    }

    inputs = @flow.feeds[node] & wires[node] & sounding
    if inputs == 0 or not has(needed, node) { continue }
    kept.connect(inputs, node)
    sounding |= only(node)
  }

  proof wiring.fewer_wires_carry_no_more(layout, @flow.feeds, kept.feeds)
  @flow = kept
}
