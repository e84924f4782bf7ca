// A complete answer to a set of routes: the wires to use, and each amplifier's setting.

import ../protocol { Node, Notch, max_nodes }
import ./demand { Route }
import ./flow { Flow }
import ./layout { Layout }
import ./registers { Registers }
import ./safety { upstream }
import ./sequence { is_goal }
import ./sets { has, is_subset, members, only }
import ./wiring { carries, is_complete }

// The default is silence.
pub data Routing { flow: Flow = Flow.new(), notches: [Notch; max_nodes] = [0; max_nodes] }

// Whether the route's ends are joined, at its volume.
pub fn Routing.plays(self, route: Route) -> Bool {
  var attenuation = 0
  for node in members(@flow.path(route.source, route.output)) { attenuation += @notches[node] }
  @flow.joins(route.source, route.output) and attenuation == route.attenuation
}

pub fn Routing.registers(self) -> Registers {
  Registers { feeds: @flow.feeds, notches: @notches, powered: @flow.used() }
}

pub proof fn complete_routing_is_a_goal(layout: Layout, routing: Routing) {
  require is_complete(layout, routing.flow.feeds)
  claim is_goal(layout, routing.registers())
}

// Ends every route that starts or ends at one of these nodes. What's left is still valid, so unlike
// a search this can't fail.
pub fn Routing.drop_ends(edit self, layout: Layout, ends: u64) {
  proved require is_complete(layout, @flow.feeds)

  claim is_complete(layout, @flow.feeds)
  claim every source: Node {
    every output: Node {
      if carries(layout, @flow.feeds, source, output) {
        carries(layout, old @flow.feeds, source, output)
      }
    }
  }

  needed = upstream(@flow.feeds, layout.outputs & ~ends)
  var kept = Flow.new(), sounding = layout.sources & ~ends
  for node in 0..max_nodes {
    invariant every other: Node {
      is_subset(kept.feeds[other], @flow.feeds[other] & sounding)
        and (other < node or kept.feeds[other] == 0)
    }

    invariant every other: Node {
      if has_bit(sounding, other) { has_bit(layout.sources, other) or kept.feeds[other] != 0 }
    }

    inputs = @flow.feeds[node] & sounding
    if inputs == 0 or not has(needed, node) { continue }
    kept.connect(inputs, node)
    sounding |= only(node)
  }

  proof wiring.fewer_wires_carry_no_more(layout, @flow.feeds, kept.feeds)
  @flow = kept
}
