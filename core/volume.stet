// Sets the amplifiers so that every route plays at exactly its volume, even where routes share
// them.
//
// The unknown for each node is its *drop*: how much of the node's lowest-numbered source has been
// lost by the time it leaves the node. Each amplifier then limits the difference of two drops, and
// for such a system it's enough to narrow each drop's span until nothing changes. If no span is
// empty by then, any one drop can be fixed anywhere in its span, and the rest will still fit.

import ../protocol { Node, Notch, max_nodes }
import ./demand { Demand }
import ./flow { Flow }
import ./layout { Layout }
import ./sets { has, lowest, members, only }

data Span { low: Int, high: Int }

// Every wire of the flow has to be on a path between a source and an output that are in the demand.
type Drops {
  layout: read Layout,
  flow: read Flow,
  demand: read Demand,
  used: u64,
  spans: [Span; max_nodes] = [Span { low: 0, high: 0 }; max_nodes],
}

pub fn can_balance(layout: Layout, flow: Flow, demand: Demand) -> Bool {
  var drops = Drops { layout, flow, demand, used: flow.used() }
  drops.solve()
}

// Returns a notch for each amplifier in a flow that can be balanced. The `steady` nodes, which are
// whole paths, keep their notches where they can. What's left of a route's attenuation is shared
// among its other amplifiers in proportion to their ranges, so that none is driven to its limit
// while another has room.
pub fn spread(
  layout: Layout,
  flow: Flow,
  demand: Demand,
  steady: u64,
  old_notches: [Notch; max_nodes],
) -> [Notch; max_nodes] {
  claim terminates

  var drops = Drops { layout, flow, demand, used: flow.used() }
  if not drops.solve() { panic("the search only returns a flow that can be balanced") }

  var notches = [Notch(0); max_nodes]
  for node in members(steady) { notches[node] = drops.fix(node, Int(old_notches[node])) }
  for node in members(drops.used & ~steady) {
    output = drops.output_of(node)
    var left = demand.attenuation(drops.source_of(node), output) - drops.entry(node).low, room = 0
    for later in members(flow.path(node, output)) {
      if has(steady, later) { left -= notches[later] } else { room += layout.ranges[later] }
    }

    share = if room == 0 { 0 } else { left * Int(layout.ranges[node]) / room }
    notches[node] = drops.fix(node, share)
  }

  notches
}

fn Drops.source_of(self, node: Node) -> Node { lowest(@flow.up[node] & @layout.sources) }
fn Drops.output_of(self, node: Node) -> Node { lowest(@flow.down[node] & @layout.outputs) }

// How much more `node`'s source has to lose than `other` does, on the way to `output`.
fn Drops.gap(self, node: Node, other: Node, output: Node) -> Int {
  @demand.attenuation(@source_of(node), output) - @demand.attenuation(other, output)
}

// Returns false if no setting of the amplifiers gives every route its volume.
fn Drops.solve(edit self) -> Bool {
  claim terminates

  for node in members(@used) {
    if not @has_one_mix(node) { return false }

    total = @demand.attenuation(@source_of(node), @output_of(node))
    @spans[node] = Span { low: if has(@layout.outputs, node) { total } else { 0 }, high: total }
  }

  @narrow()
}

// Sources that have been mixed can't be turned down apart, so all of the node's outputs have to
// want them in the same balance.
fn Drops.has_one_mix(self, node: Node) -> Bool {
  first = @output_of(node)
  others = @flow.down[node] & @layout.outputs & ~only(first)
  others == 0
    or members(@flow.up[node] & @layout.sources).all(
      source => members(others)
        .all(output => @gap(node, source, output) == @gap(node, source, first))
    )
}

// What to add to an input's drop to get the drop at which the node's own source enters the node.
fn Drops.offset(self, input: Node, node: Node) -> Int {
  @gap(node, @source_of(input), @output_of(node))
}

// The drop before the node's amplifier, which all of its inputs have to agree on.
fn Drops.entry(self, node: Node) -> Span {
  if has(@layout.sources, node) { return Span { low: 0, high: 0 } }

  var entry = Span { low: @spans[node].low - @layout.ranges[node], high: @spans[node].high }
  for input in members(@flow.feeds[node]) {
    entry = overlap(entry, shifted(@spans[input], @offset(input, node)))
  }

  entry
}

// Narrows the spans until they agree with each other. Returns false if they can't.
fn Drops.narrow(edit self) -> Bool {
  // As in the Bellman-Ford algorithm, spans that can agree do so within one round for each node.
  for _ in 0..=@used.count_ones() {
    var has_changed = false
    for node in members(@used) {
      entry = @entry(node)
      exit = overlap(@spans[node], Span { ..entry, high: entry.high + @layout.ranges[node] })
      if entry.low > entry.high or exit.low > exit.high { return false }

      has_changed = has_changed or exit != @spans[node]
      @spans[node] = exit
      for input in members(@flow.feeds[node]) {
        span = shifted(entry, -@offset(input, node))
        has_changed = has_changed or span != @spans[input]
        @spans[input] = span
      }
    }

    if not has_changed { return true }
  }

  false
}

// Sets a node's amplifier as near to `wish` as the other routes allow, and returns its notch. One
// of the node's inputs has to be fixed already, unless it's a source.
fn Drops.fix(edit self, node: Node, wish: Int) -> Notch {
  claim terminates

  entry = @entry(node).low
  span = @spans[node]
  drop = (entry + wish).clamp(span.low, span.high)
  if span.low < span.high {
    @spans[node] = Span { low: drop, high: drop }
    if not @narrow() { panic("any drop in a narrowed span fits the others") }
  }

  u8(drop - entry)
}

fn overlap(a: Span, b: Span) -> Span { Span { low: max(a.low, b.low), high: min(a.high, b.high) } }

fn shifted(span: Span, amount: Int) -> Span {
  Span { low: span.low + amount, high: span.high + amount }
}
