// Decides what a change can do ahead of its first mute, so that a route which moves is back sooner.

import ../protocol { max_nodes }
import ./layout { Layout }
import ./registers { Feeds }
import ./safety { upstream }
import ./sets { members, only }

// Whether a change moves a route and ends none. A route has moved if the wires that the change
// leaves alone don't join its ends.
pub fn only_moves_routes(layout: Layout, from: Feeds, to: Feeds) -> Bool {
  var kept = copy from
  for node in 0..max_nodes { kept[node] &= to[node] }
  not joins_every_pair(layout, from, kept) and joins_every_pair(layout, from, to)
}

// Whether each source and output that are joined by `from` are joined by `to` as well.
fn joins_every_pair(layout: Layout, from: Feeds, to: Feeds) -> Bool {
  for output in members(layout.outputs) {
    sources = upstream(from, only(output)) & layout.sources
    if sources & ~upstream(to, only(output)) != 0 { return false }
  }

  true
}
