// The standing routes that failed lists have left out. They may play on, but a caller who has gone
// off the air mustn't come back unasked, so they aren't started again until a list succeeds.

import ../protocol { Node, max_nodes }
import ./demand { Route }
import ./layout { Layout }
import ./pairs { Pair, Pairs, add_pair, no_pairs }
import ./registers { Feeds }
import ./requests { Request, ends_of }
import ./routing { Routing }
import ./safety
import ./wiring { carries }

pub type Withdrawals {
  left_out: Pairs = no_pairs,

  // Those that have since been found silent.
  pub readonly ended: Pairs = no_pairs,
}

pub fn Withdrawals.new() -> Withdrawals { Withdrawals {} }

pub fn Withdrawals.add(edit self, standing: [Request], failed: [Request]) {
  var kept = no_pairs
  for request in failed { add_pair(edit kept, ends_of(request)) }
  for request in standing {
    if not ends_of(request).is_in(kept) { add_pair(edit @left_out, ends_of(request)) }
  }
}

pub fn Withdrawals.end_silent(edit self, heard: Routing) {
  for output in 0..max_nodes { @ended[output] |= @left_out[output] & ~heard.flow.up[output] }
}

pub fn Withdrawals.is_left_out(self, route: Route) -> Bool { route.ends().is_in(@left_out) }
pub fn Withdrawals.has_ended(self, route: Route) -> Bool { route.ends().is_in(@ended) }

// No route that has ended has an unmuted path.
pub spec fn Withdrawals.stay_silent(self, layout: Layout, feeds: Feeds) -> Bool {
  every source: Node {
    every output: Node {
      if carries(layout, feeds, source, output) { not has_bit(@ended[output], source) }
    }
  }
}

pub fn Withdrawals.are_silent_in(self, layout: Layout, feeds: Feeds) -> Bool {
  claim if result { @stay_silent(layout, feeds) }

  safety.joins_none(feeds, @ended)
}

// The ends of those routes that were left out, and that the next routing would mute and start
// again.
pub fn Withdrawals.restarted_by(
  self,
  next: Routing,
  routes: [Route],
  heard: Routing,
) -> List<Pair> {
  routes
    .filter(
      route => @is_left_out(route) and next.joins(route) and next.path(route) != heard.path(route)
    )
    .map(route => route.ends())
}
