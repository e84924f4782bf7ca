// What a program asks the driver for, and why it may not get it.

import ../protocol { Node, max_nodes }
import ./demand { Route }
import ./layout { Layout }
import ./safety { Separations }
import ./search { Unplaced }
import ./sets { has, only }

pub data Request {
  name: Text,
  source: Node,
  output: Node,

  // How far below full volume it plays, in dB.
  attenuation: u8 = 0,
}

pub table Reason    | words: Str {
  wrong_ends        | "it doesn't run from one of the chip's sources to one of its outputs"
  duplicate         | "an earlier request has the same ends"
  declared_separate | "its ends are declared separate"
  no_path           | "no wires lead from its source to its output"
  too_loud          | "no path has the amplifiers to turn it down that far"
  conflict          | "it doesn't fit beside the other routes"
  gave_up           | "the search used up its steps"
}

pub data Unmet { request: Request, reason: Reason }

Unmet is Shown {
  fn text(self) -> Text { "can't route \"{@request.name}\": {@reason.words}" }
}

pub fn are_ends(layout: Layout, source: Node, output: Node) -> Bool {
  has(layout.sources, source) and has(layout.outputs, output)
}

// Refuses a request that no routing could meet.
pub fn check_all(requests: [Request], layout: Layout, separate: Separations) fails Unmet {
  claim if succeeds {
    every request in requests { not has_bit(separate[request.output], request.source) }
  }

  var seen = [u64(0); max_nodes]
  for request in requests {
    Request { source, output, .. } = request
    if not are_ends(layout, source, output) { fail Unmet { request, reason: :wrong_ends } }
    if has(seen[output], source) { fail Unmet { request, reason: :duplicate } }
    if has(separate[output], source) { fail Unmet { request, reason: :declared_separate } }
    seen[output] |= only(source)
  }
}

pub fn routes_for(requests: [Request]) -> List<Route> {
  requests.map(request => Route {
    source: request.source,
    output: request.output,
    attenuation: request.attenuation,
  })
}

pub fn request_between(requests: [Request], source: Node, output: Node) -> Request? {
  try requests.first_where(request => request.source == source and request.output == output)
}

// Names the request behind a route that the search couldn't place.
pub fn explain(unplaced: Unplaced, requests: [Request]) -> Unmet {
  request = request_between(requests, unplaced.route.source, unplaced.route.output)
    else panic("every route comes from a request")
  reason: Reason = match unplaced.obstacle {
    :no_path => :no_path
    :too_loud => :too_loud
    :conflict => :conflict
    :gave_up => :gave_up
  }

  Unmet { request, reason }
}
