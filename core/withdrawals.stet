// The standing routes that failed lists have left out. They may play on, but a caller who has gone
// off the air mustn't come back unasked, so they aren't started again until a list succeeds.

import ../protocol { Node, max_nodes }
import ./demand { Route }
import ./layout { Layout }
import ./registers { Feeds }
import ./requests { Request }
import ./routing { Routing }
import ./sets { has, members, only }
import ./safety
import ./wiring { carries }

// For each output, a set of sources.
pub type Pairs = [u64; max_nodes]

pub type Withdrawals {
  left_out: Pairs = [0; max_nodes],

  // Those that have since been found silent.
  pub readonly ended: Pairs = [0; max_nodes],
}

pub fn Withdrawals.new() -> Withdrawals { Withdrawals {} }

pub fn Withdrawals.add(edit self, standing: [Request], failed: [Request]) {
  var kept: Pairs = [0; max_nodes]
  for request in failed { kept[request.output] |= only(request.source) }
  for request in standing {
    @left_out[request.output] |= only(request.source) & ~kept[request.output]
  }
}

pub fn Withdrawals.end_silent(edit self, heard: Routing) {
  for output in 0..max_nodes { @ended[output] |= @left_out[output] & ~heard.flow.up[output] }
}

pub fn Withdrawals.is_left_out(self, route: Route) -> Bool {
  has(@left_out[route.output], route.source)
}

pub fn Withdrawals.ended_routes(self) -> List<Route> {
  var routes = List<Route>()
  for output in 0..max_nodes {
    for source in members(@ended[output]) { routes.push(Route { source, output }) }
  }

  routes
}

// No route that has ended has an unmuted path.
pub spec fn Withdrawals.stay_silent(self, layout: Layout, feeds: Feeds) -> Bool {
  every source: Node {
    every output: Node {
      if carries(layout, feeds, source, output) { not has_bit(@ended[output], source) }
    }
  }
}

pub fn Withdrawals.are_silent_in(self, layout: Layout, feeds: Feeds) -> Bool {
  claim if result { @stay_silent(layout, feeds) }

  safety.is_separated(feeds, @ended)
}

pub fn Withdrawals.has_ended(self, route: Route) -> Bool { has(@ended[route.output], route.source) }

// Those of the routes that were left out, and that the next routing would mute and start again.
pub fn Withdrawals.restarted_by(
  self,
  next: Routing,
  routes: [Route],
  heard: Routing,
) -> List<Route> {
  routes.filter(
    route => @is_left_out(route) and next.joins(route) and next.path(route) != heard.path(route)
  )
}
