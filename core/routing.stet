// A complete answer to a set of routes: the wires to use, and each amplifier's setting.

import ../protocol { Notch, max_nodes }
import ./demand { Route }
import ./flow { Flow }
import ./registers { Registers }
import ./sets { members }

// The default is silence.
pub data Routing { flow: Flow = Flow.new(), notches: [Notch; max_nodes] = [0; max_nodes] }

// Whether the route's ends are joined, at its volume.
pub fn Routing.plays(self, route: Route) -> Bool {
  var attenuation = 0
  for node in members(@flow.path(route.source, route.output)) { attenuation += @notches[node] }
  @flow.joins(route.source, route.output) and attenuation == route.attenuation
}

pub fn Routing.registers(self) -> Registers {
  Registers { feeds: @flow.feeds, notches: @notches, powered: @flow.used() }
}
