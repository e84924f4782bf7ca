// What a program asks the driver for, and why it may not get it.

import ../protocol { Node }
import ./demand { Priority, Route }
import ./layout { Layout, are_ends }
import ./pairs { Pair, Pairs, add_pair, no_pairs }
import ./registers { Feeds }
import ./routing { Obstacle }
import ./search { Unplaced }
import ./sets { has }
import ./sockets { Sockets }
import ./wiring { carries }

// A request with an end on a headset socket waits until a known headset is plugged in there.
pub data Request {
  name: Text,
  source: Node,
  output: Node,

  // How far below full volume it plays, in dB.
  attenuation: u8 = 0,

  // An earphone or a microphone node. The request plays only while nothing is plugged into that.
  fallback_for: Node? = none,

  // A request with a priority is held if it doesn't fit, and a higher one wins. One without is
  // essential, so the call fails if it can't be met.
  priority: Priority? = none,
}

pub fn ends_of(request: Request) -> Pair { Pair { source: request.source, output: request.output } }

pub table Reason    | words: Str {
  wrong_ends        | "it doesn't run from one of the chip's sources to one of its outputs"
  not_a_socket      | "it's a fallback for a node that isn't an earphone or a microphone"
  duplicate         | "an earlier request has the same ends"
  declared_separate | "its ends are declared separate"
  no_path           | "no wires lead from its source to its output"
  too_loud          | "no path has the amplifiers to turn it down that far"
  conflict          | "it doesn't fit beside the other routes"
  gave_up           | "the search used up its steps"
}

pub data Unmet { request: Request, reason: Reason }

Unmet is Shown {
  fn text(self) -> Text { "can't route \"{@request.name}\": {@reason.words}" }
}

// Each request runs from a source to an output that isn't declared separate from it, and a fallback
// is for one of the chip's nodes.
pub spec fn are_allowed(requests: [Request], layout: Layout, separate: Pairs) -> Bool {
  every request in requests {
    are_ends(layout, request.source, request.output)
      and not has_bit(separate[request.output], request.source)
      and if request.fallback_for is some(node) { node < layout.nodes.size }
  }
}

pub spec fn is_requested(requests: [Request], source: Node, output: Node) -> Bool {
  any request in requests { request.source == source and request.output == output }
}

// No source has an unmuted path to an output unless one of the requests joins them.
pub spec fn carries_only(layout: Layout, feeds: Feeds, requests: [Request]) -> Bool {
  every source: Node {
    every output: Node {
      if carries(layout, feeds, source, output) { is_requested(requests, source, output) }
    }
  }
}

// No fallback has an unmuted path while something is plugged in in its place.
pub spec fn fallbacks_give_way(
  layout: Layout,
  feeds: Feeds,
  requests: [Request],
  sockets: Sockets,
) -> Bool {
  every request in requests {
    if request.fallback_for is some(node)
        and carries(layout, feeds, request.source, request.output) {
      node < layout.nodes.size and sockets.contact(layout, node) is :vacant
    }
  }
}

// Refuses a request that no routing could meet.
pub fn check_all(requests: [Request], layout: Layout, separate: Pairs) fails Unmet {
  claim if succeeds { are_allowed(requests, layout, separate) }

  var seen = no_pairs
  for request in requests {
    ends = ends_of(request)
    if not are_ends(layout, ends.source, ends.output) {
      fail Unmet { request, reason: :wrong_ends }
    }

    if request.fallback_for is some(node) and layout.nodes.get(node)?.socket is none {
      fail Unmet { request, reason: :not_a_socket }
    }

    if ends.is_in(seen) { fail Unmet { request, reason: :duplicate } }
    if ends.is_in(separate) { fail Unmet { request, reason: :declared_separate } }
    add_pair(edit seen, ends)
  }
}

// Both of the request's ends are ready, and if it's a fallback, nothing is plugged in in its place.
pub spec fn is_due(request: Request, layout: Layout, sockets: Sockets) -> Bool {
  (if request.fallback_for is some(node) { sockets.contact(layout, node) is :vacant })
    and sockets.contact(layout, request.source) is :ready(_)
    and sockets.contact(layout, request.output) is :ready(_)
}

// The route has the request's ends and priority, and is turned down by just what that and its
// output ask for.
spec fn is_route_for(route: Route, request: Request, layout: Layout, sockets: Sockets) -> Bool {
  route.source == request.source
    and route.output == request.output
    and route.priority == request.priority
    and sockets.contact(layout, request.output) is :ready(extra)
    and route.attenuation == request.attenuation + extra
}

// Returns the routes that the requests call for, given what's plugged in.
pub fn routes_for(requests: [Request], layout: Layout, sockets: Sockets) -> List<Route> {
  spec due = requests.filter(request => is_due(request, layout, sockets))

  claim result.size == due.size
    and every i, route in result { is_route_for(route, due[i], layout, sockets) }

  claim every route in result {
    sockets.contact(layout, route.source) is :ready(_)
      and sockets.contact(layout, route.output) is :ready(extra)
      and route.attenuation >= extra
  }

  claim every route in result { is_requested(requests, route.source, route.output) }

  var routes = List<Route>()
  for request in requests {
    if route_for(request, layout, sockets) is some(route) { routes.push(route) }
  }

  routes
}

// Returns none if the request isn't due.
pub fn route_for(request: Request, layout: Layout, sockets: Sockets) -> Route? {
  Request { source, output, attenuation, fallback_for, priority, .. } = request
  if fallback_for is some(node) and sockets.contact(layout, node) is not :vacant { return none }
  if sockets.contact(layout, source) is not :ready(_) { return none }
  :ready(extra) = sockets.contact(layout, output) else return none
  Route { source, output, attenuation: u16(attenuation) + u16(extra), priority }
}

// Returns the ends of the fallbacks whose contacts aren't vacant.
pub fn replaced_fallbacks(requests: [Request], layout: Layout, sockets: Sockets) -> List<Pair> {
  claim every request in requests {
    if request.fallback_for is some(node) and sockets.contact(layout, node) is not :vacant {
      result.has(Pair { source: request.source, output: request.output })
    }
  }

  requests
    .filter(
      request => request.fallback_for is some(node) and sockets.contact(layout, node) is not :vacant
    )
    .map(ends_of)
}

pub fn request_between(requests: [Request], ends: Pair) -> Request? {
  try requests.first_where(request => ends_of(request) == ends)
}

// Names the request behind a route that the search couldn't place.
pub fn explain(unplaced: Unplaced, requests: [Request]) -> Unmet {
  Unmet { request: request_behind(unplaced.route, requests), reason: reason_for(unplaced.obstacle) }
}

pub fn request_behind(route: Route, requests: [Request]) -> Request {
  request_between(requests, route.ends()) else panic("every route comes from a request")
}

pub table reason_for(obstacle: Obstacle) -> Reason {
  :no_path  => :no_path
  :too_loud => :too_loud
  :conflict => :conflict
  :gave_up  => :gave_up
}
