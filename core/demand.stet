// The routes that are wanted at one moment, as tables for the search and the amplifiers.

import ../protocol { Node, max_nodes }
import ./pairs { Pair, Pairs, no_pairs }
import ./sets { only }

// Higher wins.
pub type Priority = Int where 1 <= it <= 255

// The attenuation is how far below full volume the route plays, in dB. A route without a priority
// is essential.
pub data Route { source: Node, output: Node, attenuation: u16 = 0, priority: Priority? = none }

pub fn Route.ends(self) -> Pair { Pair { source: @source, output: @output } }

pub type Demand {
  // The sources that each output wants, and the outputs that want each source.
  pub readonly sources_of: Pairs = no_pairs,
  pub readonly outputs_of: [u64; max_nodes] = [0; max_nodes],
  attenuations: [[u16; max_nodes]; max_nodes] = [[0; max_nodes]; max_nodes],
}

// An output only wants a source that one of these routes brings it.
pub spec fn Demand.is_from(self, routes: [Route]) -> Bool {
  every source: Node {
    every output: Node {
      if has_bit(@sources_of[output], source) {
        any route in routes { route.source == source and route.output == output }
      }
    }
  }
}

// No two of the routes may have both ends in common.
pub fn Demand.new(routes: [Route]) -> Demand {
  claim result.is_from(routes)

  var demand = Demand {}
  for route in routes {
    demand.sources_of[route.output] |= only(route.source)
    demand.outputs_of[route.source] |= only(route.output)
    demand.attenuations[route.source][route.output] = route.attenuation
  }

  demand
}

pub fn Demand.attenuation(self, source: Node, output: Node) -> Int {
  Int(@attenuations[source][output])
}
