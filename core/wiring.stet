// What has to be true of a routing's wires, and why the search keeps it true as it adds each one.
// Only claims use this file.

import ../protocol { Node }
import ./demand { Demand }
import ./flow { Flow, toggle_adds_wire }
import ./layout { Layout }
import ./registers { Feeds }
import ./safety { is_closed, upstream }
import ./sets { are_apart, below, has_at_most_one, is_subset, only }

// The chip can be set to use these wires: they're its own, and no selector has two.
pub spec fn is_settable(layout: Layout, feeds: Feeds) -> Bool {
  layout.has_wires(feeds) and every node: Node {
    if has_bit(layout.selectors, node) { has_at_most_one(feeds[node]) }
  }
}

// Each wire comes from a source, from a node that has a feed, or from one of the `loose` nodes. A
// selector can't be muted, so one that was left loose would pass on whatever it happened to be on.
pub spec fn is_fed(layout: Layout, feeds: Feeds, loose: u64) -> Bool {
  opaque

  every node: Node {
    every input: Node {
      if has_bit(feeds[node], input) { has_bit(layout.sources | loose, input) or feeds[input] != 0 }
    }
  }
}

pub spec fn is_complete(layout: Layout, feeds: Feeds) -> Bool {
  is_settable(layout, feeds) and is_fed(layout, feeds, 0)
}

// One of the chip's sources has an unmuted path to one of its outputs.
pub spec fn carries(layout: Layout, feeds: Feeds, source: Node, output: Node) -> Bool {
  has_bit(layout.sources, source)
    and has_bit(layout.outputs, output)
    and has_bit(upstream(feeds, only(output)), source)
}

pub spec fn carries_no_more(layout: Layout, now: Feeds, was: Feeds) -> Bool {
  every source: Node {
    every output: Node {
      if carries(layout, now, source, output) { carries(layout, was, source, output) }
    }
  }
}

pub spec fn reaches_an_output(layout: Layout, flow: Flow, node: Node) -> Bool {
  any output: Node {
    has_bit(layout.outputs, output) and has_bit(flow.up[output], node)
  }
}

// This is true at every point of a search, even with a route half placed.
pub spec fn is_on_course(layout: Layout, demand: Demand, flow: Flow) -> Bool {
  opaque

  flow.is_traced()
    and is_settable(layout, flow.feeds)
    and (every node: Node {
      flow.feeds[node] == 0 or reaches_an_output(layout, flow, node)
    })
    and every output: Node {
      if has_bit(layout.outputs, output) {
        is_subset(flow.up[output] & layout.sources, demand.sources_of[output])
      }
    }
}

// The output wants every source that the input has, and has nothing of the input's yet.
pub spec fn is_welcome(
  layout: Layout,
  demand: Demand,
  flow: Flow,
  input: Node,
  output: Node,
) -> Bool {
  are_apart(flow.up[output], flow.up[input])
    and is_subset(flow.up[input] & layout.sources, demand.sources_of[output])
}

pub proof fn silence_is_on_course(layout: Layout, demand: Demand, flow: Flow) {
  require flow.is_silent()
  claim is_on_course(layout, demand, flow) and is_fed(layout, flow.feeds, 0)

  prove every a: Node {
    every b: Node {
      has_bit(flow.up[b], a) == (a == b) and has_bit(flow.down[a], b) == (a == b)
    }
  }
}

pub proof fn silence_carries_nothing(layout: Layout, flow: Flow) {
  require flow.is_silent()
  claim every source: Node {
    every output: Node { not carries(layout, flow.feeds, source, output) }
  }

  prove every output: Node { is_subset(upstream(flow.feeds, only(output)), only(output)) }
}

pub proof fn walk_can_start(layout: Layout, demand: Demand, flow: Flow, output: Node) {
  require is_on_course(layout, demand, flow) and is_fed(layout, flow.feeds, 0)
  require has_bit(layout.outputs, output)
  claim reaches_an_output(layout, flow, output) and is_fed(layout, flow.feeds, only(output))

  prove has_bit(flow.up[output], output)
}

pub proof fn new_wire_stays_on_course(
  layout: Layout,
  demand: Demand,
  was: Flow,
  now: Flow,
  input: Node,
  node: Node,
) {
  require is_on_course(layout, demand, was) and now.is_toggle_of(was, input, node)
  require reaches_an_output(layout, was, node) and is_fed(layout, was.feeds, only(node))
  require has_bit(layout.inputs[node], input)
  require not has_bit(layout.selectors, node) or was.feeds[node] == 0
  require every output: Node {
    if has_bit(was.down[node] & layout.outputs, output) {
      is_welcome(layout, demand, was, input, output)
    }
  }

  claim is_on_course(layout, demand, now)
  claim reaches_an_output(layout, now, input) and is_fed(layout, now.feeds, only(input))
  claim input < node and was.is_traced()

  prove has_bit(below(node), input)
  prove input < node and was.is_traced()

  // Every node after the wire leads to an output, so it has nothing that the output lacks.
  prove every later: Node {
    if has_bit(was.up[later], node) { are_apart(was.up[later], was.up[input]) }
  } by {
    prove reaches_an_output(layout, was, later)
    prove every output: Node {
      if has_bit(layout.outputs, output) and has_bit(was.up[output], later) {
        are_apart(was.up[later], was.up[input])
      }
    } by {
      prove is_subset(was.up[later], was.up[output])
    }
  }

  toggle_adds_wire(was, now, input, node)
  new_wire_is_settable(layout, was.feeds, now.feeds, input, node)

  prove every output: Node {
    if has_bit(layout.outputs, output) {
      is_subset(now.up[output] & layout.sources, demand.sources_of[output])
    }
  } by {
    prove is_subset(was.up[output] & layout.sources, demand.sources_of[output])
    prove if has_bit(was.up[output], node) { is_welcome(layout, demand, was, input, output) }
  }
}

proof fn new_wire_is_settable(layout: Layout, was: Feeds, now: Feeds, input: Node, node: Node) {
  require every other: Node {
    now[other] == if other == node { was[other] | only(input) } else { was[other] }
  }

  require is_settable(layout, was) and is_fed(layout, was, only(node))
  require has_bit(layout.inputs[node], input)
  require not has_bit(layout.selectors, node) or was[node] == 0
  claim is_settable(layout, now) and is_fed(layout, now, only(input))

  prove now[node] == was[node] | only(input)
  prove has_at_most_one(only(input)) and now[node] != 0
  prove if was[node] == 0 { now[node] == only(input) }
  prove is_subset(now[node], layout.inputs[node])
}

pub proof fn old_wire_leads_on(
  layout: Layout,
  demand: Demand,
  flow: Flow,
  input: Node,
  node: Node,
) {
  require is_on_course(layout, demand, flow) and has_bit(flow.feeds[node], input)
  require reaches_an_output(layout, flow, node) and is_fed(layout, flow.feeds, only(node))
  claim reaches_an_output(layout, flow, input) and is_fed(layout, flow.feeds, only(input))
  claim input < node

  prove has_bit(below(node), input)
}

pub proof fn joined_node_is_fed(
  layout: Layout,
  demand: Demand,
  flow: Flow,
  source: Node,
  node: Node,
) {
  require is_on_course(layout, demand, flow) and is_fed(layout, flow.feeds, only(node))
  require has_bit(layout.sources, source) and has_bit(flow.down[source], node)
  claim is_fed(layout, flow.feeds, 0)

  prove flow.is_traced()
  prove has_bit(flow.up[node], source)
}

pub proof fn carries_only_the_demand(layout: Layout, demand: Demand, flow: Flow) {
  require is_on_course(layout, demand, flow)
  claim is_settable(layout, flow.feeds)
  claim every source: Node {
    every output: Node {
      if carries(layout, flow.feeds, source, output) { has_bit(demand.sources_of[output], source) }
    }
  }

  prove flow.is_traced()
  prove every output: Node {
    is_subset(upstream(flow.feeds, only(output)), flow.up[output])
  } by {
    prove is_closed(flow.feeds, flow.up[output])
  }
}

pub proof fn fewer_wires_carry_no_more(layout: Layout, all: Feeds, kept: Feeds) {
  require is_settable(layout, all) and every node: Node { is_subset(kept[node], all[node]) }
  claim is_settable(layout, kept)
  claim every output: Node {
    is_subset(upstream(kept, only(output)), upstream(all, only(output)))
  }

  prove every node: Node {
    if has_bit(layout.selectors, node) { has_at_most_one(kept[node]) }
  } by {
    sets.part_has_at_most_one(kept[node], all[node])
  }

  prove every output: Node {
    is_subset(upstream(kept, only(output)), upstream(all, only(output)))
  } by {
    prove is_closed(kept, upstream(all, only(output)))
  }
}
