// A complete answer to a set of routes: the wires to use, and each amplifier's setting.

import ../protocol { Notch, max_nodes }
import ./demand { Route }
import ./flow { Flow }
import ./layout { Layout }
import ./registers { Registers }
import ./sets { members }

// The default is silence.
pub data Routing { flow: Flow = Flow.new(), notches: [Notch; max_nodes] = [0; max_nodes] }

// Whether the route's ends are joined, at its volume.
pub fn Routing.plays(self, route: Route) -> Bool {
  var attenuation = 0
  for node in members(@flow.path(route.source, route.output)) { attenuation += @notches[node] }
  @flow.joins(route.source, route.output) and attenuation == route.attenuation
}

pub fn Routing.registers(self) -> Registers {
  Registers { feeds: @flow.feeds, notches: @notches, powered: @flow.used() }
}

// Ends every route that starts or ends at one of these nodes. What's left is still valid, so unlike
// a search this can't fail.
pub fn Routing.drop_ends(edit self, layout: Layout, ends: u64) {
  var kept = Flow.new()
  for node in members(@flow.used()) {
    if @flow.down[node] & layout.outputs & ~ends == 0 { continue }
    for input in members(@flow.feeds[node]) {
      if @flow.up[input] & layout.sources & ~ends != 0 { kept.toggle(input, node) }
    }
  }

  @flow = kept
}
